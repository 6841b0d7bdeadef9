# Reviews

## 2027-01-09, at e2e331f (after undo)

**No bug found.**

### What was tried

All of it was on the built game, through a terminal.

- The ticket's seven cases, and six random games of 900 steps each, against a separate model made
  from the menus' scripts. They mixed undos, wrong keys, dead ends, wrong clerks, ringing back and
  restarts. The call screen, help line, scores, loose ends, oddities, evidence and save all agreed,
  and the model's own search gave the same eight pars.
- Keys in bursts, after `q` and under a hint. Searches with punctuation, other alphabets, pasted
  lines and 3,000 characters. Random keys, clicks and resizes, down to one row or one column.
- Saves that were empty, cut short, doubled, deeply nested or from another edition, or had an extra
  field or an undo with nothing to undo. Each was refused and left alone.
- A linked folder, and a second copy through the link, which was refused. A save that links out of
  its folder is refused and left alone. Moving a save away, playing, and putting it back.
- Four signals and a closed terminal straight after an undo, and a kill 0.4 s after one. No key was
  lost.
- With 21,000 saved calls, it starts in half a second, and a key, an undo, each part and a search take
  under 20 ms. Ringing back a route of 20,006 keys takes 0.1 s.

### For the owner to decide

None of these breaks a rule.

1. **Undo makes exploring free.** This is the open question in NOTES.md. On a blank notebook,
   `132uuu412uuu211u332` does the pen "at par" in one call, and the notebook keeps all that was heard.
   So neither the best score nor the count of calls shows how much searching it took.
2. **A build from before undo calls a good save damaged,** once it has a `u` in it, and says "Move it
   away to start afresh". The file is left alone, but a player who goes back a version may believe
   that and throw it away. NOTES.md names this.
3. **A save that's put back during play is overwritten without warning.** Start with one saved call,
   copy a backup of six over calls.json, and press Enter. The file then has two calls, and none of the
   six. README.md says to quit before deleting the file, but doesn't mention restoring one.

Two more gaps are already settled in NOTES.md, and behave as it says. If the folder is removed during
play, a second copy can start, and its calls are lost when the first one saves. A save in which 13 has
become 23 loads, and shows menus that were never heard.
