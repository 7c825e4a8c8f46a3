# Reviews

## 2027-01-09, of 02d777c

Two bugs were found. Everything here was seen in the built page, in Chromium.

### Bugs

**1. A tab with an unsaved file erases another tab's changes, without asking.**

1. In tab A, open the file in the ticket "Leave filler out of a draft's check" as short.csv. Any small file will do. Open the page in tab B too.
2. In A, open a file that's too large to save. This one had the headings `issue,setter,puzzle,answer,clue`, and `{1 + k / 1000},Maja,Mini,ORD{k},Ledtråd nummer {k}` for each k below 120,000. A says that it isn't saved, and that a reload brings back short.csv.
3. In B, which still has short.csv, paste ORRE into issue 2. That's saved, and B says "Changes not downloaded".
4. In A, press Archive and then "Back to the made-up archive", or open another small file.

*Right:* A asks "Drop your changes?", as it does if step 2 is left out. README.md says that until you download your changes, the page "asks before it opens a file or goes back to the made-up archive".

*Seen:* nothing is asked. Both tabs switch archives, B's Undo is gone, and a reload doesn't bring back short.csv or its changes. However much was done in step 3 is lost.

README.md also says of unsaved work, "If another tab then saves, its copy replaces the unsaved one." After step 3 it hasn't: A still shows the large file, and goes on taking changes to it. Those may be worth keeping, so it may be that sentence that should change.

**2. Changing a clue that has a line break runs its words together.** This one is small. Open this file:

    issue;setter;puzzle;answer;clue;draft
    1;Maja;Mini;OS;Lukt;
    2;Siv;Mini;EMÅN;"Liten
    flod";yes

Change Siv's EMÅN, type " i Småland" at the end of its clue, and save.

*Right:* "Liten flod i Småland", with the break or a space. The draft shows the clue as "Liten flod", and the editor only added to it.

*Seen:* the field has "Litenflod", and the download has "Litenflod i Småland". The break is kept if only the answer is changed, and no figure is affected.

### For the owner to decide

These follow the rules as they're written, or fall between them, but could hurt.

1. **One stray tab turns a paste's check off.** After the ticket's issue 1, pasting `EMÅN;Liten flod` and `ÄLG;;Älg` gives 2 to change. With a tab at the end of a line, or on a blank one, each whole line is taken as an answer, and there are 0 to change. So there are for `EMÅN,Liten flod`, and for `1. EMÅN`. Should an answer with a separator in it be questioned?
2. **A line break in a pasted cell makes an extra entry.** A spreadsheet copies the clue of bug 2 in quotes, and that gives the clue `"Liten` and a new answer, `flod"`.
3. **An issue with 0 to change can have a repeat once it's printed,** with no filler and nothing let stand, since its own gaps then move the usual gap. With ORRE in issue 1, EMÅN in 10, OS in 12, and ORRE and EMÅN drafted for 13, there are 0 to change. Print it, and EMÅN "came back too soon once".
4. **The order of rows decides whether a long answer is warned for sharing filler's clue.** At 2 letters, with EMÅN and then Å clued "Vatten" in one draft, there are 0 to change. In the other order there's 1.
5. **Issue numbers that start again each year get no notice** if they have no year in them. With two years numbered 1 to 12, EMÅN in one December and the next January gave "Nothing came back too soon".
6. **Work can be lost with no last question.** A tab whose work isn't saved reloads without asking. If its file is just at the storage's limit, and another tab saves a change, its next Undo drops all of its unsaved work. A download that the browser blocks still counts as downloaded, so "Back to the made-up archive" then doesn't ask.

### What was tried, and held

- 120 drawn archives, with 14 steps each of pasting, changing, removing, letting stand, printing, undoing and changing the filler rule. They had odd text, such as loose rings, ß, emoji, signs and formulas, and all four separators. "To change" after each step, and the repeats at the end, matched a separate count in Python. The download was the same after opening it again, and after either a reload or undoing every step.
- Files that were empty, cut short, joined to themselves, or had blank or doubled headings, stray quotes, line breaks in cells, or the last allowed issue. Each was read as CSV says, or refused with a reason.
- Double clicks on pasting, removing, letting stand and printing, and two tabs that change, undo and print in one draft. The "Opened" toast can cover Undo on a short page until it goes.
- Size: 600 issues of 800 answers open in 11 s, and a change then takes 5 s. At 40,000 rows no step took over 2.5 s, even with one clue used 10,000 times, 3,000 puzzle types or a draft 551 issues ahead.

## 2027-01-09, a second look, of c54cf0f

The code is the same as in the review above, so its findings are still open. Two more bugs were found. Everything here was seen in the built page, in Chromium.

### Bugs

**1. A browser that's killed loses minutes of work that the page treated as saved.**

1. Take the file in the ticket "Leave filler out of a draft's check", and add the row `1;Maja;Mini;ORD{k};Ledtråd nummer {k};;;` for each k below 40,000. That's 1.8 MB, well under the storage's limit. Open it in a new browser profile, and wait 15 s.
2. Paste ORRE, TRANA and KORP into issue 2, as three pastes a few seconds apart. It has 7 answers drafted, and nothing says that they aren't saved.
3. Wait seven and a half minutes. Then kill all of Chromium's processes with SIGKILL, as a forced quit would, and open the page again in that profile.

*Right:* 7 answers drafted, and "Changes not downloaded". README.md says "Changes are saved at once. If they can't be, the page says so".

*Seen:* the file is back with 4 answers drafted. All three pastes are gone, and there's no notice and no "Changes not downloaded", so it looks as if all is well. No longer wait was tried. With the ticket's own eight rows, the pastes were lost after a wait of 20 s, and kept after 75 s. Closing the browser in the usual way lost nothing, at either size.

**2. An apostrophe before a digit is dropped from the editor's own cells.** This one is small. Open this file, change nothing, and download it:

    issue;setter;puzzle;answer;clue;draft;Notes
    1;Maja;Mini;REVOLT;'68 i Paris;;'0701234567
    1;Maja;Mini;ROMAN;'1984' är en;;'tis
    2;Siv;Mini;AGENT;'007';yes;

*Right:* the same cells. README.md has opening take off only the ' before "anything that a spreadsheet would run as a formula", and none of these is one. The download is meant to take the spreadsheet's place.

*Seen:* the draft shows the clue `007'`. The download has `68 i Paris`, `1984' är en` and `007'`, and `0701234567` in the ignored column. `'tis` is kept, and so is such a clue if it's pasted. No figure is affected.

### For the owner to decide

1. **The longest answers can have the shortest rest.** If no other word of exactly its length has come back, a word rests for only 2 issues. In the made-up archive, ASP has to rest for 3 and HÄNGMATTA for 9, but PEPPARKAKA for 2. Paste MIDSOMMARSTÅNG into both 149 and 151, and there's no warning. Solvers would notice those most. Should words of 8 letters or more be measured together, as they're charted?
2. **Overused words cover for each other.** With just EMÅN and ORRE, both in every other issue from 1 to 23, "Nothing came back too soon". That's rule 4, and is most likely in a small archive.
3. **A double click on Undo takes back two changes, and there's no Redo.** After two pastes, it removed both puzzles. The buttons that remove an entry ignore a second click.
4. **Emptying a far-off draft takes its issue away.** Add `7;Bo;Jul;GRAN;;;yes;` to the ticket's file, choose issue 7, and press "Remove all" to make room for a corrected puzzle. The page moves to issue 2, where the next paste would go, and only 2 to 5 can be chosen.
5. **Some texts are merged without a notice.** The setters "Ann A." and "Anna" are one, so Anna's repeat is called "Ann A.'s habit". The clue "12" is recycled after "1/2". A spreadsheet's `#N/A` in form_of makes EMÅN and ORRE one word, NA.
6. **A long answer is hard to read on the timeline.** Its letters touch at about 20, and "Ingen ko på isen så länge rumpan är på land" can't be read at a width of 1280.
7. **A damaged saved copy isn't mentioned.** With the browser's record cut short by hand, the page opens on the made-up archive, and doesn't say why. No way was found to bring that about through the page.

### What was tried, and held

- 60 drawn archives, each with its own house rules and up to 10 presses of the filters. The timeline's counts, dots, arcs and verdicts, and the bars for setter, length and type, matched a separate count in Python. So did the lookup, the sheets' uses and first free issue, the rested favorites, "Keep out" and the entries in each setter's note.
- Real downloads of 2,500 rows of signs, quotes, line breaks and formulas, under each separator. Only apostrophes changed, and a second round changed nothing.
- Files in Windows-1252, Mac Roman and UTF-16, with CR line ends, or with a `sep=` line were refused with a reason. Choosing one file twice works, and dropping two opens the first.
- The issue slider through changes of archive, printing and Undo, with one printed issue, and with numbers near a million.
- A tab that was frozen, or left and reached again with Back, caught up with another tab's paste. With the storage full from the start, pasting, Undo, the rules and the download worked, and the page said what wasn't saved.
- A held Enter on Remove, a double click on Download, Escape in the list of setters, and a selection dragged out of a dialog lost nothing. A puzzle of 1,500 answers is listed whole.
