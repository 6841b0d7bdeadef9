# Reviews

## 2027-01-09, at e2e331f (after undo)

**No bug found.**

### What was tried

All of it was on the built game, through a terminal.

- The ticket's seven cases, and six random games of 900 steps each, against a separate model made
  from the menus' scripts. They mixed undos, wrong keys, dead ends, wrong clerks, ringing back and
  restarts. The call screen, help line, scores, loose ends, oddities, evidence and save all agreed,
  and the model's own search gave the same eight pars.
- Keys in bursts, after `q` and under a hint. Searches with punctuation, other alphabets, pasted
  lines and 3,000 characters. Random keys, clicks and resizes, down to one row or one column.
- Saves that were empty, cut short, doubled, deeply nested or from another edition, or had an extra
  field or an undo with nothing to undo. Each was refused and left alone.
- A linked folder, and a second copy through the link, which was refused. A save that links out of
  its folder is refused and left alone. Moving a save away, playing, and putting it back.
- Four signals and a closed terminal straight after an undo, and a kill 0.4 s after one. No key was
  lost.
- With 21,000 saved calls, it starts in half a second, and a key, an undo, each part and a search take
  under 20 ms. Ringing back a route of 20,006 keys takes 0.1 s.

### For the owner to decide

None of these breaks a rule.

1. **Undo makes exploring free.** This is the open question in NOTES.md. On a blank notebook,
   `132uuu412uuu211u332` does the pen "at par" in one call, and the notebook keeps all that was heard.
   So neither the best score nor the count of calls shows how much searching it took.
2. **A build from before undo calls a good save damaged,** once it has a `u` in it, and says "Move it
   away to start afresh". The file is left alone, but a player who goes back a version may believe
   that and throw it away. NOTES.md names this.
3. **A save that's put back during play is overwritten without warning.** Start with one saved call,
   copy a backup of six over calls.json, and press Enter. The file then has two calls, and none of the
   six. README.md says to quit before deleting the file, but doesn't mention restoring one.

Two more gaps are already settled in NOTES.md, and behave as it says. If the folder is removed during
play, a second copy can start, and its calls are lost when the first one saves. A save in which 13 has
become 23 loads, and shows menus that were never heard.

## 2027-01-09, at 84b7031 (where the last review didn't look)

**No bug found.**

### What was tried

- **Whether the clues are true on every route,** which README.md names as a gap. A separate model, read
  from the menus' scripts, has 42,096 states of place and memory. In all of them, each clerk needs what
  the hints and gossip say, the dead can't pass Security, and only Legacy Systems shifts the offer. No
  live call is stuck: every clerk can still be reached from each. A suspect can get to the small print
  by way of Hugh (`311210321`), which looks like one of Raj's side doors.
- The built game shows each of that model's 318 different replies in full, at 80 by 24. All eight
  errands were then done at par by ringing back from their clerks' pages, and stayed done after a quit.
- 400 random runs of keys, searches, scrolls, clicks and wheel turns, each sent one at a time and then
  all at once. The last screen and the save were always the same. Also scrolling past the end,
  resizing while scrolled, and keys and clicks under a hint.
- In tmux: the number pad, Ctrl-Z, `bg`, `fg`, and a second copy or a `kill` while suspended. No key was
  lost. A pipe at either end is refused. Keys are still saved while nothing reads the game's output.
- `HOME` and `XDG_STATE_HOME` unset, empty, relative or oddly spelled. A linked or dangling `~/.local`,
  and a save that's a folder, is a link within its folder or has a byte-order mark.
- A save that fails part of the way through, and a folder that's moved away and back. The old file was
  kept, the game warned, and it caught up by itself. Four copies started at once, ten times: one played.
- With 20,000 saved calls, 25 kills around the moment of a save left the file whole each time. A key
  held for 20 seconds never took over 10 ms to show.

### For the owner to decide

None of these breaks a rule.

1. **Alt with a key is taken as Esc and then that key.** Dial `13`, open the notebook, type a search,
   and press Alt-Backspace to delete a word. The notebook closes and the call has `13*`, which `u` can
   take back. A second Alt-Backspace hangs up, and that can't be taken back. Alt-B and Alt-F, which move
   by a word in a shell, also close the notebook or hang up. It's the price of reading Esc and a quick
   digit as two keys.
2. **`q` doesn't ask before it throws away unsaved calls.** Remove the folder during play, do an errand,
   and press `q`. The game has warned "Not saved", and says so again as it exits with 1, but by then the
   calls since the last save are gone. NOTES.md gives this rule.
3. **A new edition costs every player their scores as well as their notebook.** A save from another
   edition is refused with "Move it away to start afresh", and there's no other way on. NOTES.md accepts
   this for the notebook, and one reworded clue is enough to bring it about.
4. **A relative `XDG_STATE_HOME` gives each working folder its own notebook.** With it set to `st`, an
   errand done in one folder is "0 of 8 done" in another, with no warning. The XDG convention is to
   ignore a relative path. test/run.stet relies on its being followed.

Two smaller things: a route that's pasted during a call is ignored, and a save that's a named pipe makes
the game wait at the start until Ctrl-C.
