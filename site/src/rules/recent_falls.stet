// The apples and the jump that the town still shows, and which of them the report tells of.
import ./apple { Apple }
import ./fall { Fall, Faller }
import ./jump { Jump }

// Beyond this many, the oldest apple is tidied away.
const most_apples = 12

pub type RecentFalls {
  // From the oldest to the newest.
  pub readonly apples: List<Apple> = [],
  // Her latest jump, even once it's over.
  pub readonly last_jump: Jump? = none,
  // Whether that or her latest apple began later, even if both began in the same instant.
  pub readonly latest: Faller = :apple,
}

pub fn RecentFalls.new() -> RecentFalls { RecentFalls {} }

pub fn RecentFalls.add_apple(edit self, apple: Apple) {
  if @apples.size >= most_apples { _ = @apples.remove(0) }
  @apples.push(apple)
  @latest = :apple
}

pub fn RecentFalls.add_jump(edit self, jump: Jump) {
  @last_jump = jump
  @latest = :visitor
}

// The last `count` apples that she let go, or as many of them as are still there.
pub fn RecentFalls.newest_apples(self, count: Size) -> [Apple] {
  @apples[max(@apples.size - count, 0)..]
}

fn RecentFalls.latest_fall(self) -> Fall? {
  match @latest {
    :visitor => @last_jump?.fall
    :apple => @apples.last()?.fall
  }
}

// What became of her latest jump or apple, for as long as that's recent.
pub fn RecentFalls.report(self, now: F64) -> Text? {
  fall = try @latest_fall()
  if fall.is_recent(now) { fall.report(now) } else { none }
}
