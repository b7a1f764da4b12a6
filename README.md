# Hold On to Mother

Hold On to Mother is a silent film that you can meddle with, in a web page. Twelve mother shrews lead 48 pups in chains across a wedding dance floor. Any pup that you shake loose grabs the nearest thing resembling a tail, and its mother stops, counts, and comes to tow it back. You can lead the pups astray with a feather, and there are fifteen scenes for you to arrange that way.

## Starting it

You need Stet, and Node 22.15 or later. Run this in the project's folder, and then open http://127.0.0.1:8080 in your browser.

    stet run --watch

## An example: bring down the cake

Use a window that's wider than it is tall, so that you can see the whole floor.

1. Press P to pause the film.
2. Press Right, and then Up. A ring and a name show you where Bertie is.
3. Drag Bertie with the mouse to the white tassel, which lies left of the middle, on a cord from the tablecloth. A feather follows the mouse. Let go when the big ring is on the tassel's tip.
4. Press Right, and then Up four times, to find Flo. Drag her to the tassel too.
5. Press P to play. Both run to the tassel with their brothers and sisters behind them, the cloth slides, and the cake falls.

The two mothers count their missing pups first. Then, within about fifteen seconds of your pressing P, this card comes up:

> Ten pups brought down the cake.

## The controls

All of these work while the film is paused.

| To | With a mouse or a finger | With the keyboard |
|-|-|-|
| Make a pup sneeze and let go | Click it, with the main button. | Choose it with the arrows, and press S. |
| Lead it to a tail | Drag from it, and let go beside the tail. | Hold S down, move the feather with the arrows, and let go of S. |
| Pause or play | Click **Pause** or **Play**. | Press P. |
| Look around on an upright phone | Drag the scenery. | Choose another pup. |

**Program** lists the scenes, and says where everyone is. **Piano** turns on the music, and **Flicker** steadies the picture.

## The rules: what's proved, and what's only tested

Each rule is given once. One that's proved holds for every input, and one that's only tested has held in the cases that were tried. The film moves in small steps, at least 40 to a second. The proofs are about what happens in those steps, and not about what you see or press.

### No pup is lost, and each holds one thing at a time

Proved:
- Every pup is in exactly one place in exactly one chain, and no two hold the same thing.
- A sneeze or a grab changes that pup's grip and nobody else's, so its followers come along.
- A rescue takes a pup and the brothers and sisters right behind it, and leaves everyone in the same order.

Only tested:
- A click picks the pup that's under it.
- Everyone stays inside the frame, and each pup keeps up with what it's holding and is drawn once.

### No pup is hurt

Shrews edge away from shoes, and a shoe waits in the air above any that haven't. A drop of a pup's own length is harmless.

Proved:
- After each step, every sole is either off to one side of each shrew's nose, middle and rump or well above them, even if the shrew is in the air. That includes the groom's lost shoe and his sock, and one sole that stands for all the cat's paws.
- Only a mother's tug rescues a pup, and never while the first of those being towed is more than about its own length above the floor.

Only tested:
- The balloons keep clear of the dancers, and no pup falls or is carried faster than it can scamper.
- The cake falls just behind the shrews' floor, clear of everyone, and the cat sleeps on a footstool. Nobody can delay a calamity by standing in the way.

### A loose pup grabs the nearest tail

A tail is the free end of any chain, or of a prop such as a shoelace, a balloon's string or the cat's tail. A chain that grabs its own end curls round into a **waltz**, which goes on even if rescues leave only one or two pups.

Proved:
- A pup passes over a tail that's high in the air, over its own chain's end if that has fewer than three pups, and over the chain that it has just left, unless you've dragged it since. The other tails are **allowed**.
- With no feather, it wants the nearest allowed tail, and bites no other.

Only tested:
- The pup runs to that tail, and bites only once it's there, with one exception that's under Limits.
- It's right about where each tail is and how far, which chains are loose, which one it has just left and whether a drag has allowed that again. It may retake the very rump that it let go of, if that now ends another chain.

### The feather never misleads

A press on a pup puts a feather in your **hand**, which may be the mouse, a finger or the keyboard. Any number of pups can have one at once. The press is a **click** until the pointer has been more than a thirtieth of the picture's height from where it went down, which is about 27 pixels in a window of 1440 by 900, and 20 on a phone. From there on it's a **drag**, even if it comes back. With S held, it's a drag from the first arrow.

Proved:
- In a drag, the **big ring** belongs to the allowed tail that's nearest to the feather. Letting go leaves the feather riding on that tail's chain, which is the pup's **target**.
- In a click no tail has the big ring, and letting go takes the feather away. Letting go never touches another pup's feather.
- A pup with a target bites only that chain's end, wherever that is by then, and the bite takes the feather away.
- A frame draws its held feathers after any close-up, caption or card.

Only tested:
- Clicks and drags are told apart as above. The big ring and the feather are drawn on the right tail, and can be seen over a close-up, which plays on underneath. Feathers on one tail fan out.
- The pup follows a feather that's in the hand, and bites nothing.
- The feather stays with its target through other pups' sneezes, bites and rescues. If the target is loose and takes hold of another chain, the feather rides on the end of the two together.
- The pup catches up with its target. That took under 15 seconds even with all 48 on their way, or with a calamity carrying the tail off.
- While the target's end is high in the air, the pup keeps to the floor below it. A balloon stays down, or comes down, for a pup that's on its way.
- The feather goes early only if its target can no longer be joined, because it has closed into a waltz, or is the pup's own chain and has fewer than three.
- Pressing the pup again takes its target back. A finger that's only resting on a pup gives way to another hand that drags it.
- Every held feather is let go however a drag ends, and when you leave for another window, tab, page or app. So is one that S or the mouse is holding when the browser's menu opens.

### A calamity happens when the pull has earned it

A prop's **pull** is one for each pup in its chain, plus two for each mother who is tugging at that chain. Four props have a **mark**.

| Prop | Mark | Calamity | Seconds |
|-|-|-|-|
| The groom's shoelace | 5 | His shoe comes off, and he hops about in his sock. | 9 |
| The white streamer | 6 | The lights go out, though you can still press a pup. | 7 |
| The cat's tail | 7 | She bolts across the floor and back, with the chain behind her. | 9 |
| The tablecloth's tassel | 10 | The cloth slides, and the cake topples. | 9 |

Proved:
- Whenever the pull is checked, a calamity that's ready starts if, and only if, the pull has been at or above its mark for one unbroken second.
- It's over within ten seconds, and is ready again only once its prop has then been without pups.
- It changes nobody's grip, and nobody is rescued from its chain while it runs.
- It earns one card when it ends, with the pups and the mothers who were pulling when it started. These cards go up in the order that they were earned, ahead of any other that's waiting. Each stays for at least three seconds, and no sneeze, grab or rescue takes it down.

Only tested:
- The pull is checked once in every step, a tugging mother really has hold, and the card comes down after its three seconds.
- A prop strains more as its pull nears the mark, but only while its calamity is ready.
- The shoe, the lights, the cat and the cake do their whole turn and are put right. Several can run together, Pause stops them all, and sneezes and grabs work as ever.
- The dancers jump and stop, and the piano hurries. A mother who has hold is carried along, and finishes her rescue afterwards. With Flicker off, nothing flashes.
- The white balloon drifts in front of the cat and the fallen cake, so it turns clear as the cat stirs, and for as long as either calamity runs. It stays where it is, and can be pointed at as ever.

### The title cards tell the truth

Proved:
- The facts on the card that's up are true at that moment. Those are how many pups a mother has behind her and how many are hers, where a pup is in which chain, or that everyone is home. A calamity's card is about the past, and is covered above.
- A sneeze, a grab or a rescue takes a card down only by making it false.

Only tested:
- A mother who has lost a pup gets her card at all, and the cards come in the right order.
- The facts are put into the right words, which is tried for every possible count and every prop.
- The opening card stays for six seconds, unless a pup strays first.

### Each reunion earns a close-up

Proved:
- Whenever pups get back to their mother, one close-up is queued, with just those pups and the chain that they came from. A sneeze, a grab or a rescue that brings nobody home queues none.
- Close-ups leave the queue oldest first, and no sneeze, grab, rescue or card removes one.

Only tested:
- Each one reaches the screen and plays from start to finish, for three seconds, or about one when many are waiting. Its caption and its subtitle describe that reunion.

### Left alone, every family sorts itself out

Proved:
- However long the film runs by itself, no pup leaves its mother, and only a press of the pointer or a key makes one sneeze.
- Each rescue leaves fewer strays, and with no strays every pup is in its own mother's chain.

Only tested:
- The mothers really get there, and have hold of a pup before they tow it. The families don't jam against an edge.
- It took under two minutes after every generated session of sneezes and drags, after all 48 links sneezed at once, with one chain of all 48, with the families shuffled together, and after all four calamities at once.

### The program ticks off what happens

Proved:
- After each step, every scene that's happening has been ticked.

Only tested:
- The right chains count as each scene, and a calamity's scene is ticked when it starts. A tick stays, and the program shows just those ticks.

### An upright window pans to what matters

This is only tested. The view does the first of these that applies.
1. It follows a feather that's being dragged, by any hand, paused or not.
2. It follows a calamity from when that starts, unless you're holding a pup or the scenery then. It stops when you press the picture, hold S or choose another pup.
3. It stays where you let go of a feather while the film is paused, until you play, pan, choose another pup or press S again.
4. It follows the pup that the arrows have chosen.

### The picture survives the browser

This is only tested. Within two seconds of the browser's recovering from a restart of its graphics, the picture is as it was, paused or playing, and so are the chains and the ticks. That holds each time, and if the film was out of sight.

## Limits

These are known, and stay as they are.
- The page saves nothing, so a reload loses your ticks.
- Moving the mouse drops the pup that the arrows have chosen, and S ignores the pup that the mouse is on.
- S and P go by the Latin letter that's typed, and not by the key's place.
- The ring on the keyboard's pup looks like the big ring. You can tell it by the pup's name underneath.
- The view follows the feather and not the big ring, so on a phone the ringed tail can be just off the edge.
- On a phone, a close-up or a card may cover part of a calamity while it's up.
- A running pup is hard to press, so pause before you take its target back.
- A leader bites its own chain's end at once, from any distance, and curls round afterwards.

The checks have limits too.
- Stet's pages are experimental, and this one has been tried only in Chromium.
- The pointer, the keys, the page's words and a few of its pixels are only tested. The rest of the drawing was checked by eye, including that a drawn shoe or paw keeps within its sole. Nobody has listened to the piano.
- A few claims cover the drawing, such as that a close-up's picture is given the right family and number of pups. They rely on Stet's experimental model of a page, and don't say that it reaches the screen.
- The proofs don't rule out a panic. That only a loose pup grabs, that it grabs a free end, that a riding feather's chain has an end, and that only a stray is rescued are checked on every call, as is any index that isn't proved.

## The code

These commands check it. The page's tests need Chromium, and the scripts need Python 3 as well.

    stet test
    stet test --scripts
    stet prove

The program is all in site/src. The scripts in test/ do what a page test can't, which is to restart the browser's graphics, to come back to a page that the browser has kept, and to aim the mouse's right button.

| Where | What it has |
|-|-|
| rules/ | It says who holds what, when a calamity is earned, and what a card may say. It knows nothing of positions. |
| stage/ | It has where everyone is, how they move, and the comic timing. It knows nothing of the page. |
| picture/ | It has the camera, and all the drawing. |
| sound/ | It has the piano and its score. |
| pointers.stet, keys.stet | They turn the browser's events into presses, drags and chosen pups. |
| hands.stet | It keeps the feathers that are in hand, and lets go of them when you leave. |
| panning.stet | It decides where the view looks. |
| The other top files | They have the page's state, its views and the loop that draws each frame. |

The page uses Stet's look, icons, dialog, shortcuts, data_table and gestures. It leaves out extra/zoomable, since on a phone the cards have to stay put while the floor pans, and tooltips, since every button has a label.
