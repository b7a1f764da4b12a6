# Reviews

The four bugs below have since been mended, and so has the close-up that hid a held feather. The owner kept the other points as they are, and README.md gives them.

## 2027-01-08, at 74e52e4

Two bugs, both in choosing a tail with the feather. Each was seen on the page, in Chromium.

**Tried.** I ran 2,000 random sessions on the stage, with up to 54 sneezes each, feathers held, ridden and taken back, and 4 to 34 frames a second. None panicked or left the frame, every pup bit within 8 seconds of being let go, and every family was sorted within 60. On the page I ran three sessions of 250 random steps, mixing three fingers, keys, Pause and resizing with the piano on, and each ended with 48 of 48 and no error. I also opened and closed the program repeatedly, and looked at windows from 320 to 1440 wide, with the cat and the cake at both of the ticket's sizes. I didn't try another browser or a real phone, or listen to the piano.

### Bugs

**1. After a short drag, the pup ignores the tail with the big ring.**
- Input: a fresh film at 1440 by 900, paused on its opening shot. Press on the head of Daisy, who is Lady Dimity's third pup. Drag 26 pixels up and to the right, over the tip of the clockwork mouse's tail. The feather stands there, and the big ring is on that tail. Let go, and play.
- Right answer: the feather rides on the mouse's tail, and Daisy takes it. The ticket says "When I let go of a feather that I've moved, the tail that has the big ring at that moment is the pup's choice", and README.md says that letting go chooses the ringed tail. If so short a drag has to count as a click, the ring shouldn't promise that tail.
- What it did: Daisy bit something else, and the program says "Daisy and Duncan, behind Mrs. Haddock." A drag of 17 pixels, which ends exactly on the tip, does the same. One of 28 pixels, which overshoots it, gets the mouse.

**2. In an upright window, the keys move the feather out of sight while the film is paused.**
- Input: a fresh film at 720 by 900, which is half of a laptop's screen, paused on its opening shot. Press Right to choose Ada, and hold S. Press Up 16 times and Left 15 times, which is the ticket's case 4. Wait three seconds, and let go of S.
- Right answer: the feather and the big ring stay in view, as they do when Ada is dragged to the cat by mouse in the same paused window. The ticket says "Mouse, finger and keyboard all work alike, also while paused", and that the feather rides "where I can see it".
- What it did: the view stayed on Ada. The feather, the big ring and the cat's tail were all off its left edge, before and after letting go, so the choice had to be made blind. She did take the cat's tail on Play.

### For the owner to decide

- **On a phone, a close-up can cover the fallen cake.** At 390 by 800, click Amos in the opening shot, play for four seconds, and send Bertie and Flo to the tassel. Amos's close-up opens right on top of the heap, and leaves only its edges. The ticket asks to see the heap on a phone, but also leaves the close-ups unchanged. Likewise, a mother's card covers the top of the cat's head as she leaps.
- **On a phone, a close-up hides the feather in your hand and its big ring.** Pause while one is up, and drag a pup to a tail behind it. You can't see what you're choosing until you've let go, and the close-up stays for as long as the pause.
- **A choice is lost if the chosen chain starts to waltz.** While paused, send Bertie to Bunty's rump, and then Ned. Bertie closes his ring, and Ned takes the cat's tail, which nobody chose. README.md allows this, but it could spoil a planned calamity.
- **A pup bites its own chain's end from any distance.** In the random sessions the gap was up to 12 pup lengths, and took about a second to close. README.md allows this, while the ticket says that a pup "bites once it has caught up".

## 2027-01-08, a second review, at fdfd656

Two more bugs, both from something that the browser does to the page. Each was seen on the served page, in Chromium. The code hasn't changed since the review above, so its two bugs are still open.

**Tried.** I drove the page in real time, outside the test harness: a graphics reset, Back and Forward, Caps Lock, a Russian keyboard, the keys with the program open, and phones on their sides. I ran all four calamities together, and their cards were true and in order. Over four minutes the piano's level never clipped, and memory stayed near 7 MB in the last three. On the stage, I left four films alone for two hours each, and none panicked. Three more had 40 minutes of feathers and calamities under the watcher in continuity.tests, which found nothing. I didn't try another browser or a real phone, or listen to the piano.

### Bugs

**1. After the browser's graphics restart, the ballroom is gone for good and everything smears.**
- Input: a fresh film, playing, at 1440 by 900. Restart Chromium's graphics process, which I did with the DevTools command `Browser.crashGpuProcess`. The canvas gets `contextlost`, and then `contextrestored`. A user meets this when a graphics driver resets, or when a phone reclaims that process.
- Right answer: once the canvas is restored, the film looks as it did. SPEC.md asks for a dance floor, and README.md says that each pup is drawn once.
- What it did: the film ran on with no error, but the floor, the walls and the grain were black. Old frames were no longer wiped, so every shrew, shoe and cord left a trail of copies, and the dark families were hard to make out. It was the same over a minute later, and resizing, Pause and Flicker didn't mend it. It happened with both software and accelerated drawing. That leaves a reload, which loses the ticked scenes.

**2. Going Back while S is held leaves the pup loose for good.** This one is minor.
- Input: come to the film from another page, and let it play. Press Right to choose Ada, hold S and press Up. With S still down, go Back, let go of S there, and go Forward. The browser brings the film back as it was left. Then touch nothing.
- Right answer: Ada is let go, as she is when the same is done in the middle of a mouse drag. SPEC.md says "Left alone, every family eventually sorts itself out", and README.md that "A pup is let go however a drag ends".
- What it did: the feather stayed in the hand with no key down. Two minutes later the page still said "43 of 48 with Mother", and the program "Ada, Alfie, Agnes, Archie and Amos, at large." Pressing S again freed her.

### For the owner to decide

- **A choice is very hard to take back unless the film is paused.** The ticket's cases 5 and 6 press Flo on her way to the cat, but she runs 14 of her own lengths a second. A click on her head 1.5 seconds after Play works. The same click a tenth of a second later split her chain instead: Flo still took the cat's tail, and the other five waltzed.
- **Any movement of the mouse drops the keyboard's choice, and S ignores the pup that the mouse has ringed.** Choose Dot with the arrows and nudge the mouse one pixel, or just point at Daisy. S then chooses Ada, and a second S makes Ada sneeze.
- **S does nothing on a Russian keyboard layout,** where that key types "ы", so no pup can be made to sneeze from the keys. Caps Lock is fine.
