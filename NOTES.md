# Notes

## Open questions about the spec

- It says "one simple errand" and also "every errand". This is read as one errand for each call,
  out of several, all at the same bank. So one notebook serves them all.
- It doesn't say whether the bank changes from one game to the next. It doesn't: the menus are
  written by hand, so that each secret has a clue.
- It doesn't say what a new edition does to an old notebook. Only the keys are saved, so an old save
  is refused once a menu is rewired or says something new. That keeps rule 4 at the cost of rule 5.
  A correction that tells the player nothing new, such as a typo, needn't be a new edition.
  Saving the notes themselves would keep both rules, but their routes might no longer work.
- It doesn't say whether rule 4 has to survive a hand edit or a failing disk. The save has no
  checksum, so a 13 that becomes 23 loads, and shows menus that were never heard. A checksum would
  refuse it, but would cost the whole notebook, and an older build couldn't read the new file.
- It doesn't say what a search covers. It passes over the notebook's own annotations, so "not tried"
  finds nothing. Searching them would find untried options, but "dial" would match nearly every page.
- It doesn't say what happens if the notebook's folder is removed during play. The game warns that it
  can't save, and doesn't make the folder again. The lock goes with the folder, so a second copy can
  then start, and the two save over each other. The alternative is to stop at once.

## Rules that must always hold

1. The same keys from the start of a call always lead to the same place, whatever the errand and
   whatever happened on earlier calls.
2. Every errand has a route to its clerk.
3. Par can be made, and can't be beaten.
4. The notebook shows only what I've actually heard.
5. Whatever I've heard is in the notebook, and stays there across calls and after I quit.
6. An errand is done only when I've reached the one clerk who can help with it.

## Other rules

- A score is the number of keys in one successful call. Going back counts, and so does a digit that
  isn't an option. Other calls, the notebook and hints cost nothing.
- The errands can be done in any order, and again. A call counts only for the errand that it was
  made about, so reaching another errand's clerk ends the call and scores nothing.
- Some options aren't read out. Each has a clue somewhere else, and the notebook lists one only once
  it's been tried.
- Of the routes after which a note has been heard, the notebook gives the shortest.
- A search finds the pages that have all of its words, in any order or case, even inside a word. It
  covers all that's on a page except the annotations, such as "[dial 132]" and "(not tried)".
- Hints and the errands' own stories aren't in the notebook.
- Quitting hangs up. What was heard on that call is kept.
- A call is saved within about a quarter of a second of each key. If that fails, play goes on with a
  warning, and quitting with it still unsaved exits with 1.
- A second copy of the game on the same notebook is refused.
- A saved file that's damaged, or from another edition of the menus, is refused and left alone. That
  includes one with keys after the end of a call.
