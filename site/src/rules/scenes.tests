import ./calamities { Calamity }
import ./chains { Lead }
import ./roll_call { ada, agnes, alfie, bertie, clara, flo }

// Joins the pups and their followers into one chain, which takes `target`, or else its own end.
fn after_joining(pups: [Pup], target: Lead?) -> List<Scene> {
  var story = Story()
  loose = Lead.loose(story.sneeze(pups[0]))
  for pup in pups[1..] {
    _ = story.sneeze(pup)
    story.clamp(pup, loose)
  }

  story.clamp(pups[0], target else loose)
  Scene.all.filter(scene => scene.is_happening(story))
}

expect after_joining([agnes], :mother(:acorn)) == []
expect after_joining([agnes], :mother(:bobbin)) == [:wrong_family]

expect Prop.all.flat_map(prop => after_joining([agnes], :prop(prop)))
  == [:shoelace, :shoelace, :ribbon, :streamer, :streamer, :balloon, :balloon, :mouse, :cat]

// The first three families have five, four and three pups.
expect after_joining([ada, bertie], none) == [:waltz]
expect after_joining([alfie, bertie, clara], none) == [:waltz, :grand_waltz]
expect after_joining([ada, bertie, clara], :prop(:cats_tail)) == [:cat, :conga]

test "pandemonium takes all twelve families" {
  youngest = Family.all.filter_map(family => family.litter().last())
  expect after_joining(youngest, none).has(:pandemonium)
  expect not after_joining(youngest[1..], none).has(:pandemonium)
}

test "each calamity has a scene, which gives its mark and happens when it starts" {
  calamity = each(Calamity.all)
  var story = Story()
  for pup in [ada, flo] {
    _ = story.sneeze(pup)
    story.clamp(pup, :prop(calamity.prop))
  }

  story.pass_time(calamity, [], 0.5)
  before = Scene.all.filter(scene => scene.is_happening(story))
  story.pass_time(calamity, [], 0.5)
  added = Scene.all.filter(scene => scene.is_happening(story) and not before.has(scene))
  expect added.map(scene => "{scene.task}")
    == ["Get a pull of {calamity.mark} on {calamity.prop.title}."]
}
