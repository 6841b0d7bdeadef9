# Notes

## Rules that must always hold

1. The same keys from the start of a call always lead to the same place, whatever the errand and
   whatever happened on earlier calls.
2. Every errand has a route to its clerk.
3. Par can be made, and can't be beaten.
4. The notebook shows only what I've actually heard.
5. Whatever I've heard is in the notebook, and stays there across calls and after I quit.
6. An errand is done only when I've reached the one clerk who can help with it.
7. Ringing back is just the same as redialling and pressing those keys myself: the same place, key
   count, score, notes and save.
8. Loose ends and Oddities give nothing away. They come only from what I've dialled and heard, never
   from what the bank secretly remembers.
9. An option is a loose end exactly when I've had it read out and never pressed it there.
10. After I take back a key, the call is just where dialling the remaining keys would have got it, and
    each later key leads where it would have then.
11. Taking back a key never adds to a count of calls, before or after I quit.
12. The game never saves over calls that it hasn't read or written itself.
13. `q` never loses a call without asking me first.
14. Editing a search never changes my call.

## Other rules

### Calls

- Each call is about one errand, out of several at the same bank. One notebook serves them all.
- The bank is the same in every game. Its menus are written by hand, so that each secret has a clue.
- A score is the number of keys in one successful call. Going back counts, and so does a digit that
  isn't an option. A key that's been taken back, other calls, the notebook and hints cost nothing.
- The errands can be done in any order, and again. A call counts only for the errand that it was
  made about, so reaching another errand's clerk ends the call and scores nothing.
- `u` takes back the last key that still counts, as far as the start of the call, and gives the reply
  that came before it. That may be `*`, a digit that wasn't an option or one that ringing back dialled.
  There's no redo.
- It brings a call back to life after a dead end or the wrong clerk. It does nothing once the right
  clerk has answered, after hanging up, or while a hint is showing. In the notebook it's a letter.
- The help line says that digits dial while the call is live, and "u undo" just when that would do
  something. It fits on one line at 80 columns.

### The notebook

- It opens on Pages. Tab and Shift-Tab go round its three parts, keep the search, and select the
  first entry. It shows the part, and how many of its entries match the search, or why there are none.
- Some options aren't read out. Each has a clue somewhere else, and the notebook lists one only once
  it's been tried.
- Of the routes after which a note has been heard, the notebook gives the shortest, and the earliest
  on a tie.
- Loose ends include "to go back". Each gives the menu, the key, the label and the route of the
  menu's page. They go in page order, and then 1 to 9, 0, *.
- Oddities has an entry for each place that a key has led to from one menu, if there are two or more.
  They go by page, by key, and then by which was first reached that way. Each gives the menu, the
  key, any label, the place, the shortest route that ends with that press, and the evidence.
- The evidence is what had happened earlier in the call every time that the key led there, less what
  had happened before every press of that key at that menu. A thing that happened is a menu heard, or
  a key pressed at a menu, even one that did nothing. Every press counts, whatever the errand, and so
  do several in one call. Each thing is listed once, as it first comes on the entry's route.
- A search finds the entries that have all of its words, in any order or case, even inside a word.
- On a page, it covers everything but the annotations, such as "[dial 132]" and "(not tried)". In the
  other parts, it covers the menu's heading, the key, the label and the name of the place that it led
  to, but not that place's department, the route or the evidence.
- Alt with Backspace, B or F works by words in the search, even where Backspace is sent as Ctrl-H. The
  search box's other Alt keys edit it too: D, Left and Right. Alt-Esc and Alt-Ctrl-C do nothing.
- Enter closes the notebook, hangs up, rings about the current errand and dials the selected entry's
  route. A loose end's stops at its menu. With no entry, Enter does nothing.
- A key that's been taken back was still pressed. What it led to stays in the notebook and behind the
  option's arrow, it's no longer a loose end, and it can make an oddity. But it's no part of the route
  or the evidence of any later press, and nor is the menu that it led to.
- Like a redial, ringing back stays on an errand that has just been done.
- Every entry can be read in full at 80 by 24. With 20,000 saved calls, each part opens within a
  second, and typing doesn't lag.
- Hints and the errands' own stories aren't in the notebook.

### The save

- Quitting hangs up. What was heard on that call is kept.
- A call is saved within about a quarter of a second of each key. If that fails, play goes on with a
  warning, and quitting with it still unsaved exits with 1.
- A call that has been saved counts as saved, whatever then happens to the file. So there's no warning
  until the next key, and `q` exits with 0 without asking or writing.
- A `HOME` that isn't an absolute path is followed, from the working folder.
- While `q` is asking, the game's other keys do nothing, and Esc doesn't hang up. If the save catches
  up, the question goes and play resumes. A second `q` tries once more, and exits with 0 if that works.
- An Esc within a tenth of a second of the question going by itself does nothing, since it was pressed
  as an answer. A later one hangs up as usual.
- A second copy of the game on the same notebook is refused.
- If the notebook's folder is removed during play, the game warns that it can't save, and doesn't
  make the folder again. The lock goes with the folder, so a second copy can then start. Whichever
  would save over the other's calls warns instead.
- The file has changed if its bytes aren't those that the game last read or wrote, even if it's empty
  or isn't a save. A missing file is written afresh.
- A saved file that's damaged, or from another edition of the menus, is refused and left alone. That
  includes one with keys after the end of a call, or with an undo that would have done nothing.
- Each undo is saved in its place among the call's keys, as in `132u2`. It's still edition 1, so
  older saves load, but a game from before undo calls a save that has one damaged.
- Only the keys are saved, so rewiring a menu or having it say something new makes a new edition.
  That keeps rule 4 at the cost of rule 5. A correction that tells the player nothing new, such as a
  typo, needn't be a new edition.
- The save has no checksum, and rule 4 needn't survive a hand edit or a failing disk. A 13 that
  becomes 23 loads, and shows menus that were never heard.
