# Reviews

## 2027-01-08, at 74e52e4

Two bugs, both in choosing a tail with the feather. Each was seen on the page, in Chromium.

**Tried.** I ran 2,000 random sessions on the stage, with up to 54 sneezes each, feathers held, ridden and taken back, and 4 to 34 frames a second. None panicked or left the frame, every pup bit within 8 seconds of being let go, and every family was sorted within 60. On the page I ran three sessions of 250 random steps, mixing three fingers, keys, Pause and resizing with the piano on, and each ended with 48 of 48 and no error. I also opened and closed the program repeatedly, and looked at windows from 320 to 1440 wide, with the cat and the cake at both of the ticket's sizes. I didn't try another browser or a real phone, or listen to the piano.

### Bugs

**1. After a short drag, the pup ignores the tail with the big ring.**
- Input: a fresh film at 1440 by 900, paused on its opening shot. Press on the head of Daisy, who is Lady Dimity's third pup. Drag 26 pixels up and to the right, over the tip of the clockwork mouse's tail. The feather stands there, and the big ring is on that tail. Let go, and play.
- Right answer: the feather rides on the mouse's tail, and Daisy takes it. The ticket says "When I let go of a feather that I've moved, the tail that has the big ring at that moment is the pup's choice", and README.md says that letting go chooses the ringed tail. If so short a drag has to count as a click, the ring shouldn't promise that tail.
- What it did: Daisy bit something else, and the program says "Daisy and Duncan, behind Mrs. Haddock." A drag of 17 pixels, which ends exactly on the tip, does the same. One of 28 pixels, which overshoots it, gets the mouse.

**2. In an upright window, the keys move the feather out of sight while the film is paused.**
- Input: a fresh film at 720 by 900, which is half of a laptop's screen, paused on its opening shot. Press Right to choose Ada, and hold S. Press Up 16 times and Left 15 times, which is the ticket's case 4. Wait three seconds, and let go of S.
- Right answer: the feather and the big ring stay in view, as they do when Ada is dragged to the cat by mouse in the same paused window. The ticket says "Mouse, finger and keyboard all work alike, also while paused", and that the feather rides "where I can see it".
- What it did: the view stayed on Ada. The feather, the big ring and the cat's tail were all off its left edge, before and after letting go, so the choice had to be made blind. She did take the cat's tail on Play.

### For the owner to decide

- **On a phone, a close-up can cover the fallen cake.** At 390 by 800, click Amos in the opening shot, play for four seconds, and send Bertie and Flo to the tassel. Amos's close-up opens right on top of the heap, and leaves only its edges. The ticket asks to see the heap on a phone, but also leaves the close-ups unchanged. Likewise, a mother's card covers the top of the cat's head as she leaps.
- **On a phone, a close-up hides the feather in your hand and its big ring.** Pause while one is up, and drag a pup to a tail behind it. You can't see what you're choosing until you've let go, and the close-up stays for as long as the pause.
- **A choice is lost if the chosen chain starts to waltz.** While paused, send Bertie to Bunty's rump, and then Ned. Bertie closes his ring, and Ned takes the cat's tail, which nobody chose. README.md allows this, but it could spoil a planned calamity.
- **A pup bites its own chain's end from any distance.** In the random sessions the gap was up to 12 pup lengths, and took about a second to close. README.md allows this, while the ticket says that a pup "bites once it has caught up".
