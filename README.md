# Words We Keep Reusing

Loyal solvers notice when the same little river turns up in every issue. This page helps a crossword editor find the answers, clues and picture subjects that come back too soon, and shows whether one setter or the whole team is responsible. It also checks a coming issue before it's printed.

The page has no server, so your file and your work stay in your browser. It opens on four years of Krysslyktan, a made-up Swedish magazine. It's written in Stet, whose pages are experimental, and has only been tried in Chromium. With Node 22.15 or later, `stet run --watch` serves it at http://127.0.0.1:8080.

## Checking a coming issue

Save this as ours.csv, in UTF-8. Each row is one answer in one puzzle, and "yes" marks a row that's drafted and not yet printed.

    issue,setter,puzzle,answer,clue,draft
    1,Maja,Mini,EMÅN,Liten flod,
    2,Olle,Mini,EMÅN,Å i Småland,
    3,Siv,Mini,EMÅN,Liten flod,
    4,Maja,Mini,EMÅN,Rinner österut,yes
    4,Maja,Mini,EK,Träd,yes

1. Press **Archive**, and choose the file. The headline says "EMÅN came back too soon twice", and "It's the team's habit: 2 setters share its 2 repeats."
2. Press **Coming issues**. Issue 4 has "2 answers drafted · 1 to change", and EMÅN is listed as a tired answer. The same screen lists recycled clues, returning pictures, what else to keep out, and the favorites that have rested long enough.
3. Copy the note for Maja, to send to her. It has one item: "- Mini: the answer EMÅN. It's in issue 3, and has to rest for 2 issues."
4. Change or remove the entry, or let its warning stand. You can also paste a puzzle, with lines such as `LAGAN;Å i Halland`.
5. When the issue is done, press **Mark printed**. Then download the archive, which takes the place of your spreadsheet.

**Repeats so far** has a timeline with a dot for each use and a red arc for each repeat. Press the bars for setter, issue, word length and puzzle type to filter it. Press any word, or look one up, to open its sheet, which has its forms, its uses, its gaps beside those of other words, and a star that makes it a favorite. **House rules** sets how soon is too soon, and which short answers are filler that needn't be checked.

## What's proved, and what's only tested

A *subject* is a word, a clue or a picture, however it was written. A *gap* is the number of issues between two uses, and a subject's *rest* is the shortest gap that isn't too soon. The numbered rules are in the next section.

### Proved

Stet proves these for every input, in any call that ends without a panic. An index or a sum that isn't proved safe is checked as the page runs.

- **Swedish letters stay apart.** Two clues or pictures whose first difference is between a, å, ä, o and ö are never counted as one. Nor are two such answers, unless the word list joins them. Whatever emoji they have, two pictures with letters are only one if they have the same a, å, ä, o and ö in the same order.
- **An answer is counted under the word that it's listed under,** or else as itself, and has that word's length. Listing a form never moves another, and is refused only if the form or its word is already under another word.
- **The archive has every entry that was read,** in order of issue, and those of one issue keep their order. The entries are refused together only for the three reasons under "The file". The coming issues follow the last printed one without a break, and include every draft.
- **Jumps and ignored columns are all found,** and nothing else is called one. Each jump is found once, with the earliest first.
- **Gaps and rests follow rules 3 and 4.** Each subject has all of its uses and no others, and a use is too soon exactly if anyone had the subject less than its rest before.
- **A filter counts just the repeats that it chose,** whoever had the earlier use. The timeline has one line for each subject with such a repeat, with all of its uses, and the most repeated comes first.
- **The verdict follows rule 5.** It never names a setter who has no repeat, or blames the team for what one setter did alone. The summary adds up the timeline's repeats by their verdict.
- **The charts count correctly.** Each bar has its own printed uses and repeats under the other charts' filters, split by whether the same setter had the use before, with its percent rounded to the nearest. A word's gap chart has its own printed gaps and those of the words in rule 4, and a clue or picture is set against all the others.
- **The lookup finds a subject only by what was typed:** its very letters, a listed form, its meaning or a picture's emoji. It reports an exact match just when the archive has one.
- **Each drafted use that's too soon gets one warning, unless it's filler,** and nothing else gets any. With the filler rule at none, no warning is left out. An issue's count of filler is right.
- **A warning stands** exactly if its own row lets that subject stand, at a gap no longer than the one it has. "To change" is never 0 when it's counted from one warning or more.
- **"Keep out"** has just the subjects that aren't in the draft and have a use less than their rest away, apart from filler answers.
- **A favorite is offered** exactly if the archive has it and no use is less than its rest away. Every other one is listed as not in the archive, or as not ready with the first issue that it can go in. A star counts for the word that it's listed under, and pressing one changes no other word's.
- **The draft has a puzzle for each setter and type,** with just their entries, in order.
- **A change keeps every row that you didn't choose,** with the same cells, and only drafted entries can be chosen. Printing chooses just the entries of the earliest issue with a draft, and is refused for any other.
- **A paste is refused whole, or read as one entry for each line that isn't blank,** each with an answer that has no semicolon.
- **Undo's record of a change gives back the earlier text exactly.**

### Only tested

Everything else is only tested, and the proofs above depend on the first three of these.

- **The file:** splitting it into cells, reading each known column, saving it and downloading it. Every change also checks, as it's made, that its cells still make an archive. The ranges of issue numbers and of saved house rules are checked as they're read.
- **Which texts count as the same,** apart from the Swedish letters. That includes the names of setters and puzzle types, and how the lookup matches a meaning or an emoji.
- **The page itself:** that it applies the rules to the right archive, house rules and filter, and all that it draws and says. That includes the notes, the draft's marks, the striped bars, and any order that isn't given above.
- **"To change":** that it counts each entry once, and leaves out just the warnings that stand.
- **What a change does:** how a pasted line is split and which pastes are refused, that the chosen row is the right one and gets the right cells, that no row is doubled, moved or lost among identical ones, and that the word list stays the same.
- **Letting stand and filler:** that a stand is recorded, cleared and remembered when it should be, and that the filler rule changes nothing outside Coming issues.
- **Keeping your work:** that Undo takes the right record, and all about saving, two tabs and crashes. That the page says when a spare copy is late isn't tested.

The tests read the page back against a small archive that's worked out by hand, and against a slow count on drawn archives and drawn runs of work. Others fill the storage, use two tabs at once, try widths from 320 to 1280, and kill a real Chromium.

## The rules

### Counting

1. **Å, Ä and Ö are letters of their own** when counting, searching and sorting. Case, spaces, punctuation and invisible characters don't count, and other accents do. ß is SS, and İ is I. Setters' names and puzzle types are compared in this way too, except that a type's signs count, as in "Kryss **".
2. **Only listed forms are grouped.** ÅRET is ÅR if the word list says so, and then has ÅR's length wherever length matters. A form may have another vowel, as GÄSS does under GÅS. A star stays with its word when a newer file lists that under another, and a starred word that the archive lacks is listed apart.
3. **A gap is the difference of two issues' running numbers,** from the last use by anyone in any puzzle. Of two uses in one issue, the later row is the repeat. A filter only chooses which repeats to count, and every use stays on the line.
4. **An answer has to rest for half of the usual gap,** rounded up. That's the median of the printed gaps of the *other* words of its length, or the lower of the two middle ones. Words of 8 letters or more count as one length. A clue rests for 12 issues, even if it returns for another answer, and a picture for 6. The house rules can change all three, but the same issue and the next are always too soon.
5. **A repeat is put down to the later setter.** With two or more repeats, it's one setter's habit if at least two thirds are theirs, and otherwise the team's. Filters don't change that verdict.
6. **Drafts count as uses when planning,** so a favorite isn't offered just before or after another draft has it. They don't count as repeats.
7. **Emoji and other symbols don't count in a picture that has a letter or a digit,** so "🚣 Roddbåt" is "Roddbåt", and the lookup finds it either way. The emoji 1️⃣ isn't a digit, and ℹ️ isn't a letter. Symbols do count in any other picture, such as "🌳", and in answers and clues.
8. **A clue or picture that has only question marks, spaces and dashes is none.** One that has only other signs, such as "&" or "?!", is compared by its signs. ¿ and ？ are question marks too, but the emoji ❓ is a symbol.

SPEC.md gives no figures, so those in rules 4 and 5 are our own choice.

### The file

- **The columns** issue, setter, puzzle and answer are required, and clue, picture, draft, form_of, meaning and let_stand are optional. The separator is the comma, semicolon, tab or bar that the first row uses.
- **The word list** comes from form_of, which names the word that a row's answer is a form of. A form's meaning goes to its word, and the last one in the file is kept. A row with no issue, setter or puzzle only adds to that list, so it's refused if it has no form_of or meaning, or has a clue, a picture or a draft's yes.
- **An archive is refused** if nothing is printed, if a draft is in or before a printed issue, or if it spans more than 600 issues.
- **A name is shown as the file first has it,** so removing that row can change its capitals.
- **The download** has your file's name, separator, columns and rows, in their order, without empty lines. Pasted rows come last, and so does a column that a change needed. The made-up archive is downloaded as archive.csv.
- **Opening and downloading change no cell,** except that a download puts a ' before anything that a spreadsheet would run as a formula, such as the clue "-ändelse". Opening takes off only such a ', so `'007'` keeps its own.
- **The column let_stand** has what you let stand in that row, separated by spaces. `clue:2:LITENFLOD` says that the clue "Liten flod" may stand at a gap of 2 or more. The first part is `answer`, `clue` or `picture`, and the last is the subject in capitals, as rules 1 and 2 compare it. Anything else, or a subject that the row no longer has, lets nothing stand.

The page guesses at neither numbering nor headings. Such a file opens with a notice on both screens, which changes no figure. Once you put a notice away, it stays away through changes, Undo and reloads, until a file is next opened.

- **A jump** is where two neighboring issues that have rows, printed or drafted, are more than 12 apart, as 2512 and 2601 are. The notice gives the first jump, its size and how many there are, and asks for running numbers.
- **An ignored column** is named, by its heading or else its number, if it has anything but spaces below its heading. The notice lists the ten headings that are read.

### Changing a draft

These always hold, in the made-up archive too:

- The page shows just the figures, warnings and notes that it would show if you downloaded the archive and opened that. So a change that would give a file that can't be opened is refused, with the reason.
- A change touches only the drafted entries that you chose, and one that's refused, canceled or undone leaves no trace.
- Letting a warning stand never hides a use: no gap, rest, verdict, favorite, chart or other warning changes.

Each step has its own rules:

- **A pasted line** is an answer, then an optional clue, then an optional picture. They're split at tabs if any tab in the paste has text after it on its line, and otherwise at semicolons. Quotes, commas and list numbers are only text, so neither `EMÅN,Liten flod` nor `1. EMÅN` is EMÅN. The whole paste is refused at the first line with no answer, a semicolon in its answer, or anything but empty cells after its picture. That line is named by its number, in which the skipped blank lines count. Pasted entries go last in their issue.
- **A changed entry** keeps its place and its cells in the ignored columns, and a removed one takes those with it. Any form_of or meaning stays with the old answer, in a row of its own, so the word list never changes. Removing doesn't ask, and a double click removes only one entry.
- **Letting stand** covers one warning of one entry, which is then listed apart and left out of the setter's note. The warning is back while its gap is shorter than when you let it stand. It starts afresh if the text becomes another subject, even if you then change it back.
- **"To change"** counts the entries that have a warning that doesn't stand.
- **Only the earliest issue that has a draft can be marked printed.** The page asks first, and says how many entries are still to change. Printing, or undoing it, resets the dashboard's range of issues. Its other filters outlast a change.
- **Undo** takes back each change in turn, until you reload or switch archives. It stops at a change that another tab made.

### Filler

A house rule makes filler of the answers of up to 2, 3 or 4 letters. At none, which is the default, nothing is left out and Coming issues says nothing of filler. Setting the rule isn't a change to undo or download.

- **A filler entry never gets a warning** for its answer, clue or picture, so it's never one to change and is in no note. It's still listed and counted in the draft. What you let stand on it isn't listed, but stays in the file and applies again once the entry is checked.
- **An issue that has filler says how much,** and up to how many letters. An empty list of warnings then says "Filler aside".
- **"Keep out"** leaves out answers that short, but keeps their clues and pictures.
- **Filler is still a use,** so a longer answer is warned if it takes a filler entry's clue or picture too soon. If the filler is the later row of one issue, neither is warned.
- **Repeats so far, a word's sheet and the favorites don't change.** The issue chart's striped bars count drafted filler that comes too soon, and once it's printed it's a repeat.

### Keeping your work

- **Your file, your changes, the house rules and the stars are saved at once,** and outlast a crash once five seconds have passed. For that, each save has a spare copy on disk, which is put back before the page is drawn. If the copy can't be written or read, or takes over four seconds, the page says that a crash could lose your work, until one is written.
- **A file or a change that can't be saved,** as a file over about 5 MB can't, stays open until you reload. For as long as that's so, the page says that it isn't saved, and names the archive that a reload will bring back as it was left. If another tab then saves, this one keeps its unsaved work, and doesn't save it over the other's.
- **Until you download your changes,** the page says so. Undoing a change that you've downloaded is such a change too.
- **The page asks before it drops those changes,** whichever tab made them. They're dropped by opening a file, or by "Back to the made-up archive", which forgets the saved copy and resets the made-up archive. "Download first" downloads each archive that has such changes, but doesn't tell the other tab.
- **If a saved file can no longer be read,** the page says why, and shows the made-up archive. That can't be changed until you forget the file.

## Limits

These are ways that a repeat can be missed or miscounted:

- An issue with 0 to change can have a repeat once it's printed, since its own gaps then move the usual gap.
- Overused words cover for each other. If a small archive has only two words, both in every other issue, neither is too soon.
- Issue numbers that start again each year get no notice unless they have the year in them.
- Some texts are merged without a notice, as the setters "Ann A." and "Anna" are, or the clues "1/2" and "12". A spreadsheet's `#N/A` in form_of makes one word of all the answers that have it.

These can cost you work:

- Changing a clue that has a line break runs the words on either side of it together.
- A line break in a pasted cell makes an extra entry of what follows it.
- A double click on Undo takes back two changes, and there's no Redo.
- A tab whose work isn't saved reloads without asking.
- Undo was once seen to drop all of a tab's unsaved work, when its file was just at the storage's limit and another tab had saved a change.
- A download that the browser blocks still counts as downloaded.
- If the browser's saved record is damaged, the page opens on the made-up archive without saying why.
- Early versions dropped some of the editor's own apostrophes from a changed file, and doubled others in a download. Neither is put right.

These only get in the way:

- Emptying a draft that's more than four issues ahead can take its issue off the list, and the page then moves to the next issue to print.
- An answer of over about 20 letters is hard to read on the timeline.
- The "Opened" toast can cover Undo until it goes.
- With 40,000 rows, opening the file or making a change takes about a second. With 600 issues of 800 answers, those take about 11 and 6 seconds.

## The code

    stet test       # runs the tests, and with --scripts those in test/ (needs Python 3.10)
    stet prove      # proves the claims
    stet release    # writes the site to site/dist

Everything but the scripts is in site/src.

- **The counting** builds up in this order: spelling, lexicon, archive, length_band, rest, peers and history. blame, filter, tally, comparison, search and stars use those, and so does plan/, which checks a coming issue. median_proof has only proofs for history.
- **The file** is read by sheet and first_row into a grid of cells, which grid writes back. formulas has today's rule for apostrophes, and old_files reads what earlier versions wrote. drafting changes the cells and has them read again, with paste and standing.
- **The open file** is in current, which saves it as an own_file. work changes it and undoes that with patch, safety says whether it's safe, and downloads hands it over. slots lists what the browser stores, and spare keeps a copy of each.
- **The rest of the page's state** is in desk, dashboard and navigation. views/ draws it, and sample/ makes up the magazine.

A test's helper stays in its own file until another needs it. The rules' tests then share it in helpers.tests. The page's tests, in views/, have fixture.tests for what they start from, editor.tests for the editor's steps, screen.tests for what they read back, and model.tests for the slow count, which calls none of the page's code. The scripts share chromium.py and archives.py.

The page uses Stet's look, tabs, dialogs, toasts, tooltips, combobox, range slider, file picker, icons and data table. These parts were left:

- extra/data_table isn't used for the timeline, which is a chart on a shared axis. Its grid isn't used for the draft, since an entry is changed in a dialog that also serves the warnings and a phone.
- extra/text_order, text_search, and the data table's search and sorting of text all treat å as a.
- extra/undo keeps a whole copy for each step, and the file may be megabytes.
- Storage's area `:unsent` outlasts a crash too, but says nothing if its copy can't be written, and what's already saved would have had to move to it.
- extra/zoomable and extra/panes aren't needed, since the whole archive fits the width of the page.
