import ./lesson { Lesson }
import ./record { Record }
import ./relay { Shared }
import ./round { usual_rules }

test "only the teacher's lines wait for a disk that's 200 entries behind" {
  lesson = Lesson("kim", ["kim", "ann"], usual_rules, Clock.now())
  with Shared = relay.new(lesson, Record.resume(7, 0, [])) {
    (kim, ann) = (relay.join("kim"), relay.join("ann"))
    for _ in 0..200 { relay.handle(kim, :tell("Hello")) }
    expect tasks.within(1s, () => act_on("ROLL", kim, :teacher)) is :cut_short(_)
    expect tasks.within(1s, () => act_on("HAND 1 0", ann, :pupil)) is :whole(_)
  }
}
