# Notes

## Open questions about the spec

- It says "one simple errand" and also "every errand". This is read as one errand for each call,
  out of several, all at the same bank. So one notebook serves them all.
- It doesn't say whether the bank changes from one game to the next. It doesn't: the menus are
  written by hand, so that each secret has a clue.

## Rules that must always hold

1. The same keys from the start of a call always lead to the same place, whatever the errand and
   whatever happened on earlier calls.
2. Every errand has a route to its clerk.
3. Par can be made, and can't be beaten.
4. The notebook shows only what I've actually heard.
5. Whatever I've heard is in the notebook, and stays there across calls and after I quit.
6. An errand is done only when I've reached the one clerk who can help with it.
