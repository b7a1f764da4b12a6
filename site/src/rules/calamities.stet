// When a pull earns a calamity, how long that lasts, and the card that it's then owed.
import ./cast { Family, Prop }

pub table Calamity | prop: Prop      | mark: Int | seconds: F64 | outcome: Str {
  shoe             | :grooms_lace    | 5         | 9.0          | "pulled off the groom’s shoe"
  lights           | :white_streamer | 6         | 7.0          | "put the lights out"
  cat              | :cats_tail      | 7         | 9.0          | "woke the cat"
  cake             | :tassel         | 10        | 9.0          | "brought down the cake"
}

// How many pups are on a calamity's prop, and which mothers are tugging at them.
pub data Team { calamity: Calamity, pups: Size, mothers: List<Family> }

pub fn Team.pull(self) -> Int { @pups + 2 * @mothers.size }

// `held` is how long the pull has been at its mark. One that's spent is over, but its prop hasn't
// been without pups since.
pub type Phase = ready(held: F64) | running(culprits: Team, age: F64) | spent

fn Phase.after(self, team: Team, seconds: F64) -> Phase {
  match self {
    :ready(_) if team.pull() < team.calamity.mark => :ready(0.0)
    :ready(held) if held + seconds >= 1.0 => :running(team, 0.0)
    :ready(held) => :ready(held + seconds)
    :running(culprits, age) if age + seconds < team.calamity.seconds =>
      :running(culprits, age + seconds)
    :running(_, _) | :spent => if team.pups == 0 { :ready(0.0) } else { :spent }
  }
}

pub type Calamities {
  // These are in the order of `Calamity.all`.
  phases: [Phase; 4] = [:ready(0.0); 4],
  // The culprits of those that are over and still owed a card, in the order that they ended.
  pub readonly untold: List<Team> = [],
}

pub fn Calamities.new() -> Calamities { Calamities {} }

pub fn Calamities.phase(self, calamity: Calamity) -> Phase { @phases[Int(calamity)] }

// How long a calamity has been running, if it is.
pub fn Calamities.age(self, calamity: Calamity) -> F64? {
  if @phase(calamity) is :running(_, age) { age } else { none }
}

pub fn Calamities.is_running(self, calamity: Calamity) -> Bool {
  @phase(calamity) is :running(_, _)
}

pub fn Calamities.is_any_running(self) -> Bool {
  Calamity.all.any(calamity => @is_running(calamity))
}

// Moves one calamity on by `seconds`, during which `team` was pulling at its prop.
pub fn Calamities.pass_time(edit self, team: Team, seconds: F64) {
  claim follows_the_pull(old self, self, team, seconds)

  next = @phase(team.calamity).after(team, seconds)
  if copy @phase(team.calamity) is :running(culprits, _) and next is not :running(_, _) {
    @untold.push(culprits)
  }

  @phases[Int(team.calamity)] = next
}

pub fn Calamities.tell_oldest(edit self) {
  require not @untold.is_empty()

  _ = @untold.remove(0)
}

// The limits are written out again, so that a slip in the table breaks the proof.
pub spec fn follows_the_pull(
  before: Calamities,
  after: Calamities,
  team: Team,
  seconds: F64,
) -> Bool {
  mark = match team.calamity {
    :shoe => 5
    :lights => 6
    :cat => 7
    :cake => 10
  }

  is_enough = team.pups + 2 * team.mothers.size >= mark
  now = after.phase(team.calamity)
  rest: Phase = if team.pups == 0 { :ready(0.0) } else { :spent }
  is_in_order = match before.phase(team.calamity) {
    :ready(held) => after.untold == before.untold
      and if is_enough and held + seconds >= 1.0 {
        identical(now, :running(team, 0.0))
      } else {
        identical(now, :ready(if is_enough { held + seconds } else { 0.0 }))
      }
    :running(culprits, age) => if after.is_running(team.calamity) {
      identical(now, :running(culprits, age + seconds))
        and age + seconds < 10.0
        and after.untold == before.untold
    } else {
      identical(now, rest) and after.untold == before.untold + [culprits]
    }
    :spent => identical(now, rest) and after.untold == before.untold
  }

  is_in_order and every other: Calamity {
    other == team.calamity or identical(after.phase(other), before.phase(other))
  }
}
