# Hold On to Mother

A silent film that you can meddle with. Twelve mother shrews lead 48 pups in chains across a wedding dance floor, and any pup that you shake loose grabs the nearest thing resembling a tail. Its mother stops, counts, and comes to tow it back.

- **Click a link,** and it sneezes apart.
- **Drag from a link,** and the loose pup follows your feather. Let go beside a shoelace, a balloon, the cat, the tablecloth's tassel, the wrong family or the chain's own end. The big ring marks the tail that's nearest the feather, and letting go chooses that tail.
- **Get enough pull** on one of four props, and there's a calamity.
- **From the keyboard,** the arrows choose a pup, S makes it sneeze and P pauses. Hold S down, and the arrows move the feather. You can set all this up while it's paused. Moving the mouse drops the keyboard's choice, and S ignores the pup that the mouse is on. S and P go by the Latin letter that's typed, and not by the key's place.
- **Program** lists fifteen scenes to arrange, and says where everyone is. **Piano** turns on the music, and **Flicker** steadies the picture. On an upright phone, drag the scenery to look around.

It's a web page written in Stet, whose pages are experimental. It has been tried only in Chromium, and it saves nothing.

    stet run --watch    # serves it, with Node 22.15 or later
    stet test           # the page's tests need Chromium
    stet test --scripts # also drives the built site from test/, with Python 3
    stet prove

## The feather

When you let go of a feather that you've moved, the tail with the big ring is the pup's **choice**. That's the same by mouse, finger or keyboard, paused or not, and for any number of pups at once.

- A press is a **click** until the pointer has been more than a thirtieth of the picture's height from where it went down. That's about 27 pixels in a window of 1440 by 900, and 20 on a phone. A click shows no big ring, and chooses nothing. From there on it's a **drag**, even if it comes back, and the big ring shows. With S held, it's a drag from the first arrow.
- The feather rides on that tail until the pup bites, and then it's gone. The pup runs after it, past any nearer ones, with its followers.
- The choice is of a chain. If that grows or shrinks, the feather and the pup go for its new end. If it's a loose chain and takes hold of another, they go for the end of the two together.
- A feather and its rings are drawn over any close-up, caption or card, which plays on underneath.
- An upright window pans to follow a feather that's being dragged or moved by the keys, paused or not. If you let go while it's paused, the view stays there until you play, pan, choose another pup or press S again.
- Pressing the pup takes its choice back. After a plain click it has no feather, and takes the nearest tail. A running pup is hard to press, so pause first. A finger that's only resting on a pup gives way to another hand that drags it.
- While the chosen tail is high in the air, the pup keeps to the floor below it. A balloon stays down, or comes down, for a pup that's on its way.
- Every held feather is let go when you leave, whether for another window, tab, page or app. So is one that S or the mouse is holding when the browser's menu opens.
- The feather goes early only if its chain can no longer be joined, because it has closed into a waltz, or is the pup's own and has fewer than three. The pup then takes the nearest tail.

## Calamities

A prop's **pull** is one for each pup in its chain, plus two for each mother who is tugging at that chain. A calamity starts once the pull has been at or above the prop's mark for one unbroken second.

| Prop | Mark | Calamity |
|-|-|-|
| The groom's shoelace | 5 | His shoe comes off, and he hops about in his sock. |
| The white streamer | 6 | The lights go out. Links can still be picked. |
| The cat's tail | 7 | She bolts across the floor and back, with the chain behind her. |
| The tablecloth's tassel | 10 | The cloth slides, and the cake topples. |

- A prop strains more as its pull nears the mark. In a calamity the dancers jump and stop, and the piano hurries.
- It's over and put right in nine seconds, or seven for the lights. It can happen again only once its prop has then been without pups, and until then the prop doesn't strain. Several can run together, and Pause stops them all.
- While one runs, nobody is rescued from its chain. A mother who has hold is carried along, and finishes afterwards. It changes nobody's grip, and sneezes and grabs work as ever.
- Each gets one card when it's over, in the order that they end and ahead of any waiting count. The card gives the pups and the mothers who were pulling when it started, and stays up for three seconds whatever happens.
- Its scene is ticked when it starts. An upright phone pans to it, unless you're dragging something, and follows it until you touch the picture or choose a pup. There, a close-up or a card may cover part of it while that's up. With Flicker off, nothing flashes.
- The white balloon drifts in front of the cat and the fallen cake, so it turns clear as the cat stirs, and for as long as either calamity runs. It stays where it is, and can be pointed at as ever.
- The cake, the lost shoe, the hopping foot and the cat's paws never come down on a shrew. The cake falls just behind the shrews' floor, and the cat sleeps on a footstool, so nobody can delay them by standing in the way.

## The rules

The film moves in small steps, at least 40 to a second. The proofs are about what happens in it, and not about what you see or press. The pointer, the keys, the page's words and a few of its pixels are only tested, and the rest of the drawing was checked by eye. Nobody has listened to the piano.

**No pup is lost, and each holds one thing at a time.**
- Proved: every pup is in exactly one place in exactly one chain, and no two hold the same thing. A sneeze or a grab changes that pup's grip and nobody else's, so its followers come along. A rescue takes a pup and the brothers and sisters right behind it, and leaves everyone in the same order.
- Only tested: a click picks the pup that's under it, everyone stays inside the frame, each pup keeps up with what it's holding, and each is drawn once.

**No pup is hurt.** Shrews edge away from shoes, and a shoe waits in the air above any that haven't. A drop of a pup's own length is harmless.
- Proved: after each step, every sole is either off to one side of each shrew's nose, middle and rump or well above them, even if the shrew is in the air. That includes the groom's lost shoe and his sock, and one sole that stands for all the cat's paws. Only a mother's tug rescues a pup, and never while the first of those being towed is more than about its own length above the floor.
- Only tested: the balloons keep clear of the dancers, the cake lands clear of everyone, and no pup falls or is carried faster than it can scamper. That a drawn shoe or paw keeps within its sole was checked only by eye.

**A calamity happens when the pull has earned it, and gets one card.**
- Proved: whenever the pull is checked, a calamity that's ready starts if, and only if, the pull has been at or above its mark for an unbroken second. Only the pups in that chain and the mothers tugging at them count. It's over within ten seconds, and is ready again only once its prop has no pups. It changes nobody's grip, and nobody is rescued from its chain while it runs.
- Proved: each calamity earns one card, when it ends, with the pups and mothers who were pulling when it started. These cards go up in the order that they were earned, ahead of any other that's waiting. Each stays for at least three seconds, and no sneeze, grab or rescue takes it down.
- Only tested: the pull is checked once in every step, a tugging mother really has hold, and the card comes down after its three seconds. The shoe, the lights, the cat and the cake do their whole turn and are put right. Also only tested: the strain, the dancers' and the piano's reactions, Pause, the phone's pan, the white balloon's clearing, and the lights' fading without a flash.

**The title cards tell the truth.**
- Proved: the facts on the card that's up are true at that moment. Those are how many pups a mother has behind her and how many are hers, where a pup is in which chain, or that everyone is home. A sneeze, a grab or a rescue takes a card down only by making it false. A calamity's card is about the past, and is covered above.
- Only tested: a mother who has lost a pup gets her card at all, and the cards come in the right order. The facts are put into the right words, which is tried for every possible count and every prop.

**Each reunion earns a close-up.**
- Proved: whenever pups get back to their mother, one close-up is queued, with just those pups and the chain that they came from. A sneeze, a grab or a rescue that brings nobody home queues none. Close-ups leave the queue oldest first, and no sneeze, grab, rescue or card removes one.
- Only tested: each one reaches the screen and plays from start to finish, for three seconds, or about one when many are waiting. Its caption and its subtitle describe that reunion.

**Left alone, every family sorts itself out.**
- Proved: however long the film runs by itself, no pup leaves its mother, and only a press of the pointer or a key makes one sneeze. Each rescue leaves fewer strays, and with no strays every pup is in its own mother's chain.
- Only tested: the mothers really get there, and have hold of a pup before they tow it. It took under two minutes after every generated session of sneezes and drags, after all 48 links sneezed at once, with one chain of all 48, with the families shuffled together, and after all four calamities at once. A pup is let go however a drag ends or the page is left, and the families don't jam against an edge.

**A loose pup with no feather grabs the nearest tail.** It passes over a tail that's high in the air, and over the chain that it has just left, unless you've moved its feather. It may retake the very rump that it let go of, if that now ends another chain. A chain needs three pups to reach its own end, which its leader bites at once, before it curls round. The waltz then goes on even if rescues leave only one or two.
- Proved: of the tails that these rules allow, a pup picks the nearest, and bites no other. While its feather is in your hand, it picks the one nearest to the feather.
- Only tested: the pup runs to that tail, and bites only once it's there, unless it's the chain's own end. Also only tested is what it picks from: where each tail is and how far, which chains are loose, and which one it has just left.

**The feather never misleads.**
- Proved: whenever a tail has a pup's big ring, letting go puts its feather on that tail. After a drag, that's the allowed tail that's nearest to the feather. After a click no tail has the ring, and letting go takes the feather away. Neither touches another pup's feather. While a feather rides on a chain, its pup bites only that chain's end, and the bite takes the feather away.
- Proved: a frame draws its held feathers after any close-up, caption or card.
- Only tested: which presses count as drags, and that a drag shows the big ring. The ring and the feather are drawn on the right tail, they can be seen over a close-up, and the view follows the feather. The feather stays with its chain through other pups' sneezes, bites and rescues, and goes early only if that chain can't be joined. A balloon waits for the pup, and the pup catches up, which took under 15 seconds even with all 48 on their way or a calamity carrying the tail off.

**The picture survives the browser.**
- Only tested: within two seconds of the browser's recovering from a restart of its graphics, the picture is as it was, paused or playing, and so are the chains and the ticks. That holds each time, and if the film was out of sight.

**The program ticks off what happens.**
- Proved: after each step, every scene that's happening has been ticked.
- Only tested: which chains or calamities count as each scene, that a tick stays, and that the program shows just those ticks.

The proofs don't rule out a panic. That only a loose pup grabs, that it grabs a free end, that a riding feather's chain has an end, and that only a stray is rescued are checked on every call, as is any index that isn't proved. A few claims do cover the drawing, such as that a close-up's picture is given the right family and number of pups. They rely on Stet's experimental model of a page, and don't say that it reaches the screen.

## The code

It's all in site/src. The scripts in test/ do what a page test can't, which is to restart the browser's graphics, and to come back to a page that the browser has kept.

| | |
|-|-|
| rules/ | Who holds what, when a calamity is earned, and what a card may say. It knows nothing of positions. |
| stage/ | Where everyone is, how they move, and the comic timing. It knows nothing of the page. |
| picture/ | The camera, and all the drawing. |
| sound/ | The piano and its score. |
| The top files | The page's state, its input and its views. |

The page uses Stet's look, icons, dialog, shortcuts, data_table and gestures. It leaves out extra/zoomable, since on a phone the cards have to stay put while the floor pans, and tooltips, since every button has a label.
