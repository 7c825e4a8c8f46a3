# Words We Keep Reusing

A crossword editor's dashboard. It finds the answers, clues and picture subjects that come back too soon, and shows whether one setter or the whole team is responsible. It opens on four years of Krysslyktan, a made-up Swedish magazine that can't leave the little river Emån alone.

It's a web page with no server, written in Stet. Stet's pages are experimental, and this one has only been tried in Chromium.

    stet run --watch    # serves it at http://127.0.0.1:8080 (needs Node 22.15 or later)
    stet test           # runs the tests
    stet release        # writes the site to site/dist

## Using it

- **Repeats so far** is a timeline with a dot for each use and a red arc for each repeat. Press the bars for setter, issue, word length and puzzle type to filter it.
- **Coming issues** lists a draft's tired answers, recycled clues and returning pictures, what else to keep out, and the favorites that have rested long enough. It can copy a note for each setter.
- **Press any word,** or look one up, to see its forms, every use, and its gaps beside those of other words of its length. Star it there to make it a favorite.
- **House rules** sets how soon is too soon.
- **Archive** opens a CSV file of your own, and downloads the made-up one as an example. The file, the rules and the stars are saved only in your browser. A file that's too large for that (about 5 MB) stays open until you reload.

## Its rules

1. **Å, Ä and Ö are letters of their own** when counting, searching and sorting. Case, spaces and punctuation don't count, and other accents do.
2. **Only listed forms are grouped.** ÅRET is ÅR because the word list says so, and takes ÅR's length. A listed form may have another vowel, as GÄSS does under GÅS.
3. **A gap is the difference of two issues' running numbers,** from the last use by anyone in any puzzle. A filter only chooses which repeats to count, and every use stays on the line.
4. **An answer has to rest for half of the usual gap,** rounded up. That's the median of the printed gaps of the *other* words of its length. A clue rests for 12 issues and a picture for 6. All three can be changed, but the same issue and the next are always too soon.
5. **A repeat is put down to the later setter.** With two or more repeats, it's one setter's habit if at least two thirds are theirs, and otherwise the team's. Filters don't change that verdict.
6. **Drafts count as uses when planning,** so a favorite isn't offered just before or after another draft has it. They don't count as repeats, or toward the usual gap.

The brief left some things open, and these were decided. Rules 4 and 5 have numbers of our own choosing. Of two uses in one issue, the later row is the repeat. A clue is recycled if its wording returns, even for another answer. An archive may span 600 issues.

## What's proved, and what's only tested

These are proved for every input:

- Changing an å, ä or ö in a text to an a, an o or one of the other two always changes its letters as they're compared. The steps around that, such as joining a separately saved ring to its letter, are only tested.
- A form is counted under the word that it's listed under, or else as itself, and a new listing never moves another form.
- Each subject's history has all of its entries in the archive and no others, in order of issue. Which subject an entry belongs to is only tested, apart from the two steps above.
- A use is marked too soon exactly if someone used its subject less than its rest before, and a rest is at least two issues.
- The timeline has just the subjects with a repeat that the filter counts, each with its whole history. Under a filter of one setter, each printed use of theirs that follows anyone's too closely is counted. The other filters are only tested.
- The usual gap is the median of the gaps that it's given, less the word's own, and an answer's rest is the chosen share of it. Gathering those gaps, and giving each subject its rest, are only tested, against a slow count.
- The verdict follows rule 5, and never blames the team for what one setter did alone. Collecting the repeats' setters for it is only tested.
- A coming issue's warnings have every use in its draft that's too soon, and no other. The favorites that are offered are just those with no use, printed or drafted, less than their rest away.

Everything else is only tested: the charts' sums, the search, the order of lists, reading and writing CSV, saving, and all that the page draws. The page tests read its figures, dots and bars back against a small archive that's worked out by hand, in site/src/views/fixture.tests.

## The code

In site/src, the rules build on each other in this order: spelling, lexicon, archive, rest, history, and then blame, filter, tally, comparison and plan. The page's state is in desk, dashboard and navigation. views/ draws it, and sample/ makes up the magazine.

It uses Stet's look, tabs, dialogs, toasts, tooltips, combobox, range slider, file picker, icons and data table. These parts were left:

- extra/data_table isn't used for the timeline, which is a chart on a shared axis. Its search and its sorting of text also treat å as a, so they're off in the table of uses.
- extra/text_order and text_search treat å as a too.
- extra/zoomable and extra/panes aren't needed, since the whole archive fits the width of the page.
