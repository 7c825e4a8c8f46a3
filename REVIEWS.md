# Reviews

## 2027-01-09, of 02d777c

Two bugs were found. Everything here was seen in the built page, in Chromium.

### Bugs

**1. A tab with an unsaved file erases another tab's changes, without asking.**

1. In tab A, open the file in the ticket "Leave filler out of a draft's check" as short.csv. Any small file will do. Open the page in tab B too.
2. In A, open a file that's too large to save. This one had the headings `issue,setter,puzzle,answer,clue`, and `{1 + k / 1000},Maja,Mini,ORD{k},Ledtråd nummer {k}` for each k below 120,000. A says that it isn't saved, and that a reload brings back short.csv.
3. In B, which still has short.csv, paste ORRE into issue 2. That's saved, and B says "Changes not downloaded".
4. In A, press Archive and then "Back to the made-up archive", or open another small file.

*Right:* A asks "Drop your changes?", as it does if step 2 is left out. README.md says that until you download your changes, the page "asks before it opens a file or goes back to the made-up archive".

*Seen:* nothing is asked. Both tabs switch archives, B's Undo is gone, and a reload doesn't bring back short.csv or its changes. However much was done in step 3 is lost.

README.md also says of unsaved work, "If another tab then saves, its copy replaces the unsaved one." After step 3 it hasn't: A still shows the large file, and goes on taking changes to it. Those may be worth keeping, so it may be that sentence that should change.

**2. Changing a clue that has a line break runs its words together.** This one is small. Open this file:

    issue;setter;puzzle;answer;clue;draft
    1;Maja;Mini;OS;Lukt;
    2;Siv;Mini;EMÅN;"Liten
    flod";yes

Change Siv's EMÅN, type " i Småland" at the end of its clue, and save.

*Right:* "Liten flod i Småland", with the break or a space. The draft shows the clue as "Liten flod", and the editor only added to it.

*Seen:* the field has "Litenflod", and the download has "Litenflod i Småland". The break is kept if only the answer is changed, and no figure is affected.

### For the owner to decide

These follow the rules as they're written, or fall between them, but could hurt.

1. **One stray tab turns a paste's check off.** After the ticket's issue 1, pasting `EMÅN;Liten flod` and `ÄLG;;Älg` gives 2 to change. With a tab at the end of a line, or on a blank one, each whole line is taken as an answer, and there are 0 to change. So there are for `EMÅN,Liten flod`, and for `1. EMÅN`. Should an answer with a separator in it be questioned?
2. **A line break in a pasted cell makes an extra entry.** A spreadsheet copies the clue of bug 2 in quotes, and that gives the clue `"Liten` and a new answer, `flod"`.
3. **An issue with 0 to change can have a repeat once it's printed,** with no filler and nothing let stand, since its own gaps then move the usual gap. With ORRE in issue 1, EMÅN in 10, OS in 12, and ORRE and EMÅN drafted for 13, there are 0 to change. Print it, and EMÅN "came back too soon once".
4. **The order of rows decides whether a long answer is warned for sharing filler's clue.** At 2 letters, with EMÅN and then Å clued "Vatten" in one draft, there are 0 to change. In the other order there's 1.
5. **Issue numbers that start again each year get no notice** if they have no year in them. With two years numbered 1 to 12, EMÅN in one December and the next January gave "Nothing came back too soon".
6. **Work can be lost with no last question.** A tab whose work isn't saved reloads without asking. If its file is just at the storage's limit, and another tab saves a change, its next Undo drops all of its unsaved work. A download that the browser blocks still counts as downloaded, so "Back to the made-up archive" then doesn't ask.

### What was tried, and held

- 120 drawn archives, with 14 steps each of pasting, changing, removing, letting stand, printing, undoing and changing the filler rule. They had odd text, such as loose rings, ß, emoji, signs and formulas, and all four separators. "To change" after each step, and the repeats at the end, matched a separate count in Python. The download was the same after opening it again, and after either a reload or undoing every step.
- Files that were empty, cut short, joined to themselves, or had blank or doubled headings, stray quotes, line breaks in cells, or the last allowed issue. Each was read as CSV says, or refused with a reason.
- Double clicks on pasting, removing, letting stand and printing, and two tabs that change, undo and print in one draft. The "Opened" toast can cover Undo on a short page until it goes.
- Size: 600 issues of 800 answers open in 11 s, and a change then takes 5 s. At 40,000 rows no step took over 2.5 s, even with one clue used 10,000 times, 3,000 puzzle types or a draft 551 issues ahead.
