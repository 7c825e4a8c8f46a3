# Words We Keep Reusing

A crossword editor's dashboard. It finds the answers, clues and picture subjects that come back too soon, and shows whether one setter or the whole team is responsible. It opens on four years of Krysslyktan, a made-up Swedish magazine that can't leave the little river Emån alone.

It's a web page with no server, written in Stet. Stet's pages are experimental, and this one has only been tried in Chromium.

    stet run --watch    # serves it at http://127.0.0.1:8080 (needs Node 22.15 or later)
    stet test           # runs the tests, and with --scripts those in test/ (needs Python 3.10)
    stet release        # writes the site to site/dist

## Using it

- **Repeats so far** is a timeline with a dot for each use and a red arc for each repeat. Press the bars for setter, issue, word length and puzzle type to filter it.
- **Coming issues** lists a draft's tired answers, recycled clues and returning pictures, what else to keep out, and the favorites that have rested long enough. It can copy a note for each setter. This is also where you paste puzzles, change the draft, let warnings stand and mark the issue printed.
- **Press any word,** or look one up, to see its forms, every use, and its gaps beside those of other words of its length. Star it there to make it a favorite.
- **House rules** sets how soon is too soon, and how short an answer has to be to count as filler.
- **Archive** opens a CSV file of your own, and downloads the archive that's open. The file, your changes, the rules and the stars are saved only in your browser. If a saved file can no longer be read, the page says why. "Back to the made-up archive" forgets the saved copy, and resets the made-up archive if you've changed that.

## Its rules

1. **Å, Ä and Ö are letters of their own** when counting, searching and sorting. Case, spaces, punctuation and invisible characters don't count, and other accents do. ß is SS, and İ is I.
2. **Only listed forms are grouped.** ÅRET is ÅR because the word list says so, and takes ÅR's length. A listed form may have another vowel, as GÄSS does under GÅS.
3. **A gap is the difference of two issues' running numbers,** from the last use by anyone in any puzzle. A filter only chooses which repeats to count, and every use stays on the line.
4. **An answer has to rest for half of the usual gap,** rounded up. That's the median of the printed gaps of the *other* words of its length, or the lower of the two middle ones. Words of 8 letters or more count as one length, here and on their sheets. A clue rests for 12 issues and a picture for 6. All three can be changed, but the same issue and the next are always too soon.
5. **A repeat is put down to the later setter.** With two or more repeats, it's one setter's habit if at least two thirds are theirs, and otherwise the team's. Filters don't change that verdict.
6. **Drafts count as uses when planning,** so a favorite isn't offered just before or after another draft has it. They don't count as repeats, or toward the usual gap.
7. **Of two uses in one issue, the later row is the repeat.**
8. **Emoji and other symbols don't count in a picture's subject that has a letter or a digit,** so "🚣 Roddbåt" is "Roddbåt", and the lookup finds it with or without the emoji. The 1 in the emoji 1️⃣ isn't a digit, and nor is ℹ️ a letter. Symbols do count in a picture that has neither, such as "🌳", and in answers and clues.
9. **A clue or picture that has nothing but question marks, spaces and dashes is none.** One that has nothing but other signs, such as "&" or "?!", is compared by its signs. ¿ and ？ are question marks too, but the emoji ❓ is a symbol.

The brief left some things open, and these were decided. Rules 4 and 5 have numbers of our own choosing. A clue is recycled if its wording returns, even for another answer. An archive may span 600 issues. A star stays with its word when a newer file lists that under another. A starred word that the open archive doesn't have is listed apart, since nothing says how long it has rested.

A file's separator is the comma, semicolon, tab or bar that its first row uses. A row with no issue, setter or puzzle only adds to the word list, so it's refused if it has no form_of or meaning, or has a clue, a picture or a draft's yes. Setters' names are compared by rule 1, and so are puzzle types, except that their signs count, as in "Kryss **". A form's meaning goes to its word, and the last one in the file is kept. A download has a ' before anything that a spreadsheet would run as a formula, such as the clue "-ändelse", and opening a file takes off only such a ', so `'007'` and `'0701234567` keep theirs. Apart from that, opening a file and downloading it changes no cell.

### From draft to print

These three always hold:

- The page shows just the figures, warnings and notes that it would show if you downloaded the archive and opened that.
- A change touches only the entries that you chose, and one that's refused, canceled or undone leaves no trace.
- Letting a warning stand never hides a use: no gap, rest, verdict, favorite or other warning changes.

The work goes like this, in the made-up archive too. Any change that would give a file that can't be opened is refused, with the reason.

- **Pasting.** A line is an answer, then an optional clue, then an optional picture. They're split at tabs if any tab in the paste has text after it on its line, and otherwise at semicolons. Quotes, commas and list numbers are only text, so `EMÅN,Liten flod` and `1. EMÅN` are each one answer, and neither is EMÅN. Blank lines are skipped, but count in a line's number. A line with no answer, with a semicolon in its answer, or with anything but empty cells after its picture, refuses the whole paste, and the first such line is named. Names are matched as in a file, and the entries go last in the issue. A name is always shown as the file first has it, so removing that row can change its capitals.
- **Changing and removing.** A changed entry keeps its place, and its cells in the ignored columns. A removed one takes those with it. If its row also had a form_of or a meaning, that stays with the old answer, in a row of its own, so the word list never changes. Printed entries can't be changed. Removing doesn't ask, since there's Undo, and a double click removes only one entry.
- **Letting stand** covers one warning of one entry, which is then listed apart and left out of "to change" and the setter's note. The warning is back while its gap is shorter than when you let it stand. It starts afresh if the text becomes another word, clue or picture, even if you then change it back. The issue chart still counts it as too soon.
- **"To change"** counts the entries that have a warning that doesn't stand. Filler has none.
- **Only the earliest issue that has a draft can be marked printed.** The page asks first, and says how many entries are still to change. Printing, or undoing it, resets the dashboard's range of issues. Its other filters outlast a change.
- **Undo** takes back each change in turn, until you reload or switch archives. It stops at a change that another tab made. Neither a change nor Undo brings back a notice that you put away.
- **A change or an opened file outlasts a crash once five seconds have passed,** unless the page has said that it isn't saved. So do the house rules and the stars. Each save has a spare copy on disk, which is put back before the page is drawn. If that can't be written or read, or takes over four seconds, the page says that a crash could lose your work, until one is written.
- **Changes are saved at once.** If they can't be, the page says so for as long as that's true, and the last saved copy is kept. If another tab then saves, this one keeps its unsaved file or changes, and doesn't save them over the other's. While a saved file can't be read, the made-up archive can't be changed, since that would take the file's place.
- **Until you download your changes,** the page says so, and asks before it opens a file or goes back to the made-up archive. Undoing a change that you've downloaded is such a change too. It asks whichever tab made them, so a tab whose own work isn't saved also asks about the saved copy. "Download first" then downloads each archive that has such changes. The other tab isn't told of that download.
- **The download** has your file's name, separator, columns and rows, in their order. Pasted rows come last, and so does a column that a change needed and the file didn't have. Empty lines are left out. The made-up archive is downloaded as archive.csv.

**The column `let_stand`** has what you let stand in that row. `clue:2:LITENFLOD` says that the clue "Liten flod" may stand at a gap of 2 or more. The first part is `answer`, `clue` or `picture`, and the last is the subject as it's compared: in capitals, without spaces or punctuation, and for an answer the word that it's listed under. Several are separated by spaces. Anything else in the cell, or a subject that the row no longer has, lets nothing stand.

### Filler

One house rule says which answers are filler: none, which is the default, or those of up to 2, 3 or 4 letters. Length is counted as in the word length chart, so ÅRET has two letters if it's listed under ÅR. The rule is saved with the other house rules, and isn't a change to undo or download.

These two always hold:

- A filler entry is never counted as one to change, and no note asks for it to be changed.
- With the rule at none, nothing is left out, and Coming issues says nothing of filler.

The rule applies only under Coming issues:

- **A filler entry gets no warning** for its answer, clue or picture. It's still listed in the draft, unmarked, and counts as an answer drafted.
- **Above an issue's warnings,** the page says how many of its entries are filler, and up to how many letters, unless it has none. A list that's empty then says "Filler aside", since filler may still come too soon.
- **"Keep out"** leaves out answers that short. Its clues and pictures stay, whichever answer had them.
- **What you let stand** on a filler entry isn't listed. It stays in the file, and applies again once the entry is checked.
- **Filler is still a use,** so a longer answer is warned if it takes a filler entry's clue or picture too soon. Within one issue that's still by rule 7, so if the filler entry is the later of the two, neither is warned for the other.
- **Repeats so far, a word's sheet and the favorites don't change.** The issue chart's striped bars still count drafted filler that comes too soon, and once it's printed it's a repeat.

### When a file may mislead

The page guesses at neither numbering nor headings. The file opens, and a notice on both screens says what may be wrong. No notice changes a figure.

- **A jump in the issue numbers** is where two neighboring issues that have rows, printed or drafted, are more than 12 apart, as 2512 and 2601 are. The notice names the first such pair, how many issues that's counted as and how many jumps there are, and asks for running numbers.
- **An ignored column** is named if it has anything but spaces below its heading: as it was written, or by its number if it has no heading. The notice also lists the ten headings that are read.
- **Each of those two can be put away.** That's saved with the file, so it lasts through a reload, and until a file is next opened.
- **A file that can't be saved,** as one over about 5 MB can't, stays open until you reload, and the older file is kept. For as long as that's so, the page says that the file isn't saved, and what a reload will bring back: the older file, by name and issues, or the made-up archive. The older file comes back as it was left, so a notice that was put away on it stays away.

## What's proved, and what's only tested

These rules are proved for every input. A *subject* is a word, a clue or a picture, however it was written, and its *history* is the list of its uses.

Three things are only tested, and every rule below depends on them:

- **Reading and writing the file:** splitting it into cells, making the entries and the word list from those, saving it and downloading it.
- **Which texts count as the same,** apart from the Swedish letters below. That covers case, punctuation, invisible characters, a ring that's saved apart from its letter, a picture's emoji, clues that count as none, and the names of setters and puzzle types.
- **The page itself:** that it applies these rules to the right archive, house rules and filter, and all that it draws and says. That includes "to change", the setters' notes, the draft's marks and the striped bars. A list's order is also only tested, unless a rule below gives it.

**The archive and its repeats**

- **Swedish letters.** Two clues or pictures whose first difference is between a, å, ä, o and ö, such as "Smörgås!" and "smorgas", are never counted as one. Nor are two such answers, unless the word list has both under one word. Whatever emoji they have, two pictures with letters in them are only one if they have the same a, å, ä, o and ö in the same order.
- **Forms.** An answer is counted under the word that it's listed under, or else as itself, and has that word's length. Listing a form never moves another, and is refused only if the form or its word is already under another word.
- **The archive** has every entry that was read, in order of issue, and the entries of one issue keep their order. They're refused only if nothing is printed, a draft is in or before a printed issue, or they span more than 600 issues. The coming issues follow the last printed one without a break, and include every draft.
- **Jumps.** Every jump of more than 12 issues is found once, with the earliest first, and nothing else is called a jump.
- **Ignored columns.** A column is named as ignored exactly if it has something in it and an unknown heading. That every known heading really is read is only tested.
- **Gaps.** Each subject has one history, with all of its uses and no others. A use is too soon exactly if its gap from an earlier use, by anyone, is shorter than the subject's rest.
- **Rests.** Each subject's rest follows rule 4 and the house rules, and none is under two issues. A word of 8 letters or more is measured against all the others of 8 or more, and never against itself or a shorter word.
- **Filters.** A filter counts just the repeats that it chose, whoever had the earlier use, in whichever puzzle or issue. The timeline has one line for each subject with such a repeat, with its whole history, and the most repeated first.
- **The verdict** follows rule 5 on all of a subject's repeats. It never names a setter who has none, or blames the team for what one setter did alone. The summary adds up the timeline's repeats by that verdict.
- **Charts.** Each bar counts its own printed uses and repeats, under the other charts' filters, and splits the repeats by whether the same setter had the use just before. Its percent is rounded to the nearest. A word's gap chart counts its own printed gaps, and those of the words that rule 4 measures it against. A clue or a picture is set against all the others.
- **The lookup** finds a subject only by the very letters that were typed, by a listed form, by its meaning, or for a picture by an emoji alone. It reports an exact match just when the archive has one. Matching a meaning or an emoji is only tested.

**Coming issues**

- **Warnings.** Each drafted use that's too soon gets one warning, unless it's filler, and nothing else gets any.
- **"Keep out"** has just the subjects that aren't in the draft, and have a printed or drafted use less than their rest away. It leaves out answers that are short enough to be filler.
- **Filler** never gets a warning for its answer, clue or picture, and with the rule at none no warning is left out. An issue's count of filler is right. That what you let stand on filler is remembered, and that the rule changes nothing outside Coming issues, are only tested.
- **A warning stands** exactly if its own row lets that answer, clue or picture stand, and its gap is at least the one that was let stand. That pressing "Let stand" records this, and that changing the text clears it, are only tested.
- **"To change"** is never 0 when it's counted from one warning or more. That it counts each entry once, and leaves out just the warnings that stand, is only tested.
- **Favorites.** A star counts for the word that it's listed under, and pressing one changes no other word's. A favorite is offered exactly if the archive has it and no use is less than its rest away. Every other one is listed as not ready or as not in the archive, and the issue that it's free from is the first that it can go in.
- **The draft** has a puzzle for each setter and type in the issue, with just their entries, in order.

**Changing a draft**

Less is proved here. The three rules at the top of "From draft to print" are tested as a whole, and only these parts of them and of the steps are proved:

- **After a change,** each row that you didn't choose is still there with the same cells, and only drafted entries can be chosen. That no row is doubled or moved, that identical rows all stay, that the chosen row is the right one and gets the right cells, and that the word list stays the same are only tested.
- **A paste** is read as one entry for each line that isn't blank, each with an answer that has no semicolon, or else is refused whole. How a line is split, which pastes are refused, and putting the entries in the issue are only tested.
- **Printing** is refused for any issue but the earliest with a draft, and chooses just that issue's entries. That they're then marked printed is only tested.
- **Undo** keeps a record of each change that gives back the earlier file exactly. That it takes the right record, and stops at another tab's change, is only tested.

The page is tested in site/src/views:

- Figures, dots and bars are read back against a small archive that's worked out by hand, in fixture.tests. track.tests does that for every dot of one word, under each kind of filter.
- whole_page.tests compares the timeline, the charts, the warnings and the favorites with the slow count in model.tests, on 20 drawn archives with their own rules and filters.
- letters.tests takes BAR, BOR, BÅR, BÄR and BÖR through the lookup, the sheet, the stars, the filters and the notes.
- favorites.tests follows the stars through drawn runs of files and presses.
- notices.tests reads the notices back, puts them away, and checks that the figures stay the same.
- filler.tests reads back the counts, lists, notes and draft under each filler rule, and house_rules.tests that rules saved before there was one keep their values.
- unsaved.tests fills and empties the storage during drawn runs of steps, and then checks what the page said against a reload.
- two_tabs.tests does that with two tabs, and checks that no saved paste is dropped without the question.
- crash.tests sets the browser's texts back during drawn runs of steps, as a crash does, and checks that the page is the same. test/crash.py kills a real Chromium five seconds after three pastes, in a file of 2 rows and one of 40,002, and checks that the page says when there's no room for the spare copy. That it says when a copy is late isn't tested.
- month.tests takes 18 drawn archives through drawn runs of pasting, changing, letting stand, printing and undoing, and in 6 of them the filler rule changes too. It compares each step with the slow count, checks that letting stand alters no other figure, and ends by comparing every screen and note with a page that has opened the download.

app.tests checks that the dashboard is inside the window at widths from 320 to 1280 and that the work on a draft fits a phone, and test/background.py that the background fills it.

test/large_archive.py opens 48,000 rows in the built page, and checks that no press starts an animation for each dot. It times nothing. Timed by hand in Chromium, that file opens in under a second, and a filter takes about a quarter of one.

test/long_draft.py works on an issue of 800 answers in an archive of 40,000, on a wide screen and a phone's, and checks that the list keeps its place. It prints the times, but doesn't judge them. Here a change takes 0.55 to 0.95 s, of which the spare copy is about a tenth, and opening that file 0.9 to 1.2 s. Timed by hand on that file, changing the filler rule takes about 0.2 s.

That a download keeps a file's cells is tested on every cell of up to four of nine signs, and on generated headings and notes. That a downloaded archive reads back the same is tested on generated archives and changes, and that a row is either refused or kept whole is tested for every choice of blank cells. Every change checks that its cells still make an archive, and is refused if they don't. That the file written from those cells opens is only tested. The ranges of a file's issue numbers and of saved house rules are checked as they're read. The proofs are about calls that end without a panic, and indexes and sums that aren't proved safe are checked at run time.

## The code

In site/src, the rules build on each other in this order: spelling, lexicon, archive, rest, peers, history, and then blame, filter, tally, comparison, stars and plan. sheet reads a file into a grid of cells and an archive, formulas puts on and takes off a download's apostrophes, and drafting changes the cells and has them read again, with paste, standing and patch. The page's state is in desk, dashboard and navigation, and spare keeps what's saved through a crash. views/ draws it, and sample/ makes up the magazine.

It uses Stet's look, tabs, dialogs, toasts, tooltips, combobox, range slider, file picker, icons and data table. These parts were left:

- extra/data_table isn't used for the timeline, which is a chart on a shared axis. Its search and its sorting of text also treat å as a, so they're off in the table of uses and in the draft. Its grid isn't used for the draft, since an entry is changed in a dialog that also serves the warnings and a phone.
- extra/undo keeps a whole copy for each step, and the file may be megabytes, so Undo keeps only the part that changed.
- Storage's area `:unsent` outlasts a crash too, but says nothing if its copy can't be written, and what's already saved would have had to move to it.
- extra/text_order and text_search treat å as a too.
- extra/zoomable and extra/panes aren't needed, since the whole archive fits the width of the page.
