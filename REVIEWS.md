# Reviews

## 2027-01-09, of f4af666
Three bugs, all seen in the built program. None is in the ice, the bear or the marks.

In bugs 1 and 2, a *stalled* terminal is one that stays open but takes no output, as over a link that has
hung. To get one, run the game on an 80 by 24 pseudo-terminal with `TERM=xterm-256color`, and stop reading
from it.

### Bug 1: on a stalled or very slow terminal the clock runs on, and a pause is ignored
- **Input:** `--journey trip --seed 7`. Press `z`, and stall the terminal after 1 s. Press `p` 2 s later.
  Read the terminal again after another 73 s.
- **Right:** a paused try of a few seconds, with 3 lives. NOTES.md says "a slow terminal slows the game and
  costs the player no time", and the player paused with 67 s left.
- **Seen:** "The wind has opened the water. 70.00 s, 1 swim", and 2 lives. The lost life is saved in the file.
- `q` waits too. Pressed at 5 s and read again 8 s later, it saved the try at 12.55 s, with a swim.
- It needs no journey, and no full stall. With `--seed 7` and `z`, 8 s of real time took 3.00 s off the clock
  when the terminal took 30 KB a second, as it should. But it took 5.15 s at 10 KB, and 7.55 s at 2 KB, where
  the bear had fallen in while the screen still said "70 s left  swims 0".

### Bug 2: SIGTERM or SIGHUP doesn't save a journey while the terminal is stalled
- **Input:** `--journey trip --seed 7`. Press `z`, and stall the terminal after 1 s. Send SIGTERM 4 s later,
  and leave it stalled for 6 s more. Then open the journey again.
- **Right:** the try reopens, paused. README.md says that it's saved on leaving by SIGTERM, and by rule 7
  leaving changes nothing. A signal is the way to end a game whose terminal has hung.
- **Seen:** the game ends with "stopped: the grace period after a signal ran out" and a dump of its stacks. The
  journey reopens at the briefing, with "total 0.00 s". The try is gone, with its time and swims.
- It's the same with SIGHUP, with 16 colors and true color, and for a paused game whose terminal's output
  is stopped (`tcflow`). The try is saved if the stalled terminal is closed, or is read again 3 s after SIGTERM.

### Bug 3: a journey that can never be saved isn't refused at the start
- **Input:** start `--journey dir/trip --seed 7`, and quit. Run `chmod 555 dir`, which leaves the file itself
  writable. Open the journey again, without root's right to override permissions, and press `z`, `p`, `r`, `q`.
- **Right:** it exits with 1 before any play, as it does for a read-only file, or a new one in that folder.
  NOTES.md says "A FILE that can't be written is refused at the start". Or else its saves work.
- **Seen:** it opens with no warning, and every save fails with "access is denied". The player first hears of
  it when a try has ended, and the journey reopens with none of that sitting's play.

### For the owner to decide
- **Should a save destroy a file that has taken FILE's place?** NOTES.md says that it "puts the journey back".
  During play I moved a text file onto FILE, and in another run another journey. `q` overwrote each without a
  word, and exited with 0, though the same text file would be refused at the start. A second game's journey,
  begun under the name after FILE was removed, is lost too if that game quits first.
- **Should `r` twice wipe a journey's summary?** On the last life, `r` gives up and shows the summary, where `r`
  begins again at once. So a double press loses the journey's tries, times and swims unseen.
- **Should a journey have marks?** `m` and `b` do nothing there, though the ticket says "any crossing". This is
  the open question in NOTES.md.
- Two gaps that NOTES.md names are as it says, and do little harm. The outline draws white ice beside the bear
  as a light gray. A swimmer that comes out on a blue rim 5 cells wide can crack 39 mm ice behind it.

### What else I tried, and found no bug in
- **Marks:** the ticket's cases 1, 2 and 4 in the built game, `m` and `b` twice over, and `b` after `r`. In
  24 crossings of random keys, I marked, went back and repeated the keys, and the crossing and the screens'
  text were the same. Their colors were checked against the ice too.
- **Play:** 600 tries of random keys, with no panic. Resizing a finish from 1 by 1 to 500 by 140.
- **Leaving:** SIGINT, SIGQUIT, two signals together, keys typed after `q`, closing the terminal with SIGHUP
  ignored, and Ctrl-Z followed by `fg`, `bg`, `kill` or closing the shell. Each saved the try.
- **Files:** cut short, doubled, empty or with a bit changed; names that are long or aren't UTF-8; links that
  are chained, dangling or looped; a pipe, a folder and a limit on file size; a second game by a hard link or
  after a rename; a save from before marks; and the last seed.
- Too odd to count: `--journey /dev/tty` hangs, and a link to a missing `name/` starts a journey that can't be
  saved again.

## 2027-01-09, of 13b8527
Two more bugs, both small, both in the journey's file, and both seen in the built program. The code hasn't
changed since the review above, so I looked where that one didn't, and didn't try its three bugs again.

### Bug 4: no save works once FILE has been moved and a link left in its place
- **Input:** `--journey trip --seed 7`, and press `z`. In another shell, run
  `mkdir keep; mv trip keep/trip; ln -s keep/trip trip`, as one does to put a file in a synced folder. Press
  `p`, `r`, `q`, and open `trip` again.
- **Right:** 2 lives, and the time of the try that was given up. NOTES.md says that if FILE is "replaced during
  play, the next save puts the journey back", unless another game has the name. It also says that a link's
  journey is kept in the file that it leads to, and the same link works if it's there at the start.
- **Seen:** every save fails with "access is denied", on the screen too, and `q` exits with 1. The journey
  reopens with 3 lives and "total 0.00 s", so all play since the last save before the move is lost.
- It's the same with a link to a file in the same folder.

### Bug 5: FILE is created though there's no terminal to read keys from
- **Input:** on a terminal, with no file `trip`, run `tmp/main --journey trip --seed 7 < /dev/null`. Then run it
  again without the `< /dev/null`.
- **Right:** the first exits with 1 and leaves nothing, and the second starts journey 7. NOTES.md says "With no
  terminal to play on, no FILE is created". That does hold when the output isn't a terminal.
- **Seen:** the first says "can't use the terminal: the path or the operation is invalid" and exits with 1, but
  leaves a journey in `trip`. So the second exits with 2: "--seed is only for a new journey, and FILE exists".
- It's the same with input from a pipe, with input closed, and when a script starts the game with `&`.

### For the owner to decide
- **Should a bear that gets up to run on whole pale blue ice ever fall through it?** README.md says that it
  bears a run, and the briefing says "Run on pale ice to build up speed". With `--seed 9690`, press `z`, then
  `c` at 2.80 s, then `z` at 5.50 s (5.30 s and 5.80 s do it too). The bear falls in 1.2 s later, in the middle
  of the floe. Every paw landed on a cell that was whole and pale blue when it got up, but a slow start keeps
  it among its own cracks. Seeds 565 and 1266 do the same. It's rare: of about 200 straight starts from a
  sprawl on each leg's pale blue ice, 2 fell in on leg 5 and none on the others. On an even sheet of the
  thinnest pale blue, 90 mm, 95 of 240 did, and from 100 mm up none. I didn't count it as a bug, since the
  spec wants each step's cracks to change what the ice bears.
- **Should keys that weren't meant as `r` or `b` cost a life or a crossing?** Alt-R in a journey's play is read
  as Esc and `r`, so it gives up the try at one stroke. And if a slow link delivers the down arrow's Esc 80 ms
  before its `[B`, that's read as a pause and `b`, so the game goes back to the mark.

### What else I tried, and found no bug in
- **A whole won journey** in the built game, with the careful player's keys, quitting and reopening in the
  middle of each leg, at each finish and at the summary. Each reopened screen was the same, and each leg's time
  and swims matched an unbroken run. The total and the best were right, and the best outlasted `n` and a loss.
- **The ticket's cases 5 and 6** in the built game: a win, a quicker one in practice, and a quicker one after `r`.
- **Saves:** 150 kills during bursts of saves, each of which left a whole journey and no stray file. A second
  game was refused all 50 times. A save keeps the file's mode and owner. Paths with `..` after a link, devices,
  a file emptied during play, and a folder renamed during play, where the save fails and says so.
- **Keys:** function and keypad keys, arrows with Shift or Ctrl, pastes, terminal replies, text that isn't
  ASCII, a held arrow, and 1,000 presses of `n` at once.
- **Terminals:** 13 mixes of `TERM`, `NO_COLOR` and the like, and play at sizes from 0 by 0 to 500 by 140. The
  clock keeps real time up to 240 by 67, and beyond that the game may slow. Being stopped costs no time.
- **The ice:** in 300 scripted crossings, a plate carried the bear in 161, and in 191 at least 100 cells were
  adrift at once before the gale. So plates do come loose in ordinary play.
