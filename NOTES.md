# Notes

## Rules that must always hold

1. The same keys from the start of a call always lead to the same place, whatever the errand and
   whatever happened on earlier calls.
2. Every errand has a route to its clerk. Par can be made, and can't be beaten.
3. An errand is done only when a call about it has reached the one clerk who can help. Reaching
   another errand's clerk ends the call, and scores nothing.
4. Every part of the notebook comes only from what I've dialled and heard, and never from what the
   bank secretly remembers, a hint or an errand's own story.
5. Whatever I've heard is in the notebook, and stays there across calls and after I quit, even in the
   middle of a call.
6. An option is a loose end exactly when I've had it read out and never pressed it there. That
   includes "to go back".
7. Ringing back is just the same as redialling and pressing those keys myself: the same errand, place,
   key count, score, notes and save.
8. After `u`, the call is just where dialling the remaining keys would have got it, with the same
   reply, and it's still the same call, before and after I quit.
   - It takes back any key, as far as the start of the call, even after a dead end or the wrong clerk.
     There's no redo. It does nothing once the right clerk has answered, after hanging up, or under a
     hint.
   - The key was still pressed. What it led to stays in the notebook and behind the option's arrow, it's
     no longer a loose end, and it can make an oddity. But it and the menu that it led to are no part
     of the route or the evidence of any later press.
9. The game never saves over calls that it hasn't read or written itself.
10. `q` never loses a call without asking me first. A call that has been saved counts as saved,
    whatever then happens to the file.
11. Editing a search never changes my call.

## Other rules

### Calls

- The bank is the same in every game. Its menus are written by hand, so that each secret has a clue.
  That includes each option that isn't read out, which the notebook lists only once it's been tried.
- The errands can be done in any order, and again. After a success, the first that's still to do is
  selected, or the same one if they're all done.
- Going back counts toward a score, and so does a digit that isn't an option. The notebook and hints
  cost nothing.
- The help line says that digits dial just while the call is live.

### The notebook

- It opens on Pages, at the place that the call has got to. Going to another part keeps the search, and
  selects the first entry. It shows the part, and how many of its entries match, or why there are none.
- Of two routes that are equally short, it gives the earlier.
- A loose end gives the menu, the key, the label and the route of the menu's page. They go in page
  order, and then 1 to 9, 0, *.
- An oddity gives the menu, the key, any label, the place, the route and the evidence. They go by page,
  by key, and then by which place was first reached that way.
- A search finds the entries that have all of its words, in any order or case, even inside a word.
  Letters and digits that are shortcuts elsewhere are typed into it.
- On a page, it covers everything but the annotations, such as "[dial 13]" and "(not tried)". In the
  other parts, it covers the menu's heading, the key, the label and the name of the place that it led
  to, but not that place's department, the route or the evidence.
- With no entry, Enter does nothing.

### Saving and quitting

- A call is saved within about a quarter of a second of each key. If that fails, play goes on with a
  warning, and quitting with it still unsaved exits with 1.
- While `q` is asking, the game's other keys do nothing. A second `q` tries the save once more, and exits
  with 0 if that works. If the save catches up first, the question goes and play resumes. An Esc on its
  own within a tenth of a second of that does nothing, since it was pressed as an answer.
- A `HOME` that isn't an absolute path is followed, from the working folder. With no `HOME` and no
  absolute `XDG_STATE_HOME`, the game makes nothing, and exits with 1.
- If the notebook's folder is removed during play, the game warns that it can't save, and doesn't
  make the folder again. The lock goes with the folder, so a second copy can then start. Whichever
  would save over the other's calls warns instead.
- Each undo is saved in its place among the call's keys, as in `13u2`. A file with keys after the end of
  a call, or with an undo that would have done nothing, counts as damaged.
- Only the keys are saved, so rewiring a menu or having it say something new makes a new edition, and a
  save from another edition is refused and left alone. That keeps rule 4 at the cost of rule 5. A
  correction that tells the player nothing new, such as a typo, needn't be a new edition.
- The save has no checksum, and rule 4 needn't survive a hand edit or a failing disk. A 13 that
  becomes 23 loads, and shows menus that were never heard.
