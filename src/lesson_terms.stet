// The terms that the lesson's claims are written in. None of this runs.
part of lesson

// ## Speech

pub spec fn Delivery.notice(self) -> Notice {
  match self {
    :to(_, notice) | :to_everyone(notice) => notice
  }
}

spec fn Delivery.is_speech(self) -> Bool { @notice() is :answer(_, _, _) | :remark(_) }

// Nobody is heard between a question and its ranking, and a pupil only while holding the floor.
pub spec fn Lesson.may_be_heard(self, delivery: Delivery) -> Bool {
  match delivery.notice() {
    :answer(number, name, _) => {
      @question is some(question)
        and question.number == number
        and not question.round.turns.is_empty()
        and question.round.floor == name
    }
    :remark(_) => if @question is some(question) {
      not question.round.turns.is_empty()
    } else {
      true
    }
    else => true
  }
}

// ## The floor

// The open question's number, and who holds its floor.
pub spec fn Lesson.holder(self) -> (Int, Name)? {
  question = try @question
  (question.number, try question.round.floor)
}

pub spec fn Lesson.agrees_on_floor(self, delivery: Delivery) -> Bool {
  match delivery.notice() {
    :floor(number, name) => @holder() == (number, name)
    :ranked(number, names) => names.first() is some(first) and @holder() == (number, first)
    else => true
  }
}

pub spec fn Lesson.moves_on(self, event: Event) -> Bool {
  event is :requested(name, :next | :close | :ask(_)) and name == @teacher
}

pub spec fn Lesson.announces_holder(self, before: Lesson, deliveries: [Delivery]) -> Bool {
  if @holder() is some((number, name)) and @holder() != before.holder() {
    deliveries.has(:to_everyone(:floor(number, name)))
  }
}

pub spec fn Lesson.is_floor_due(self, now: Moment) -> Bool {
  @question is some(question) and question.round.is_floor_due(now)
}

pub spec fn Lesson.dates_turn(self, before: Lesson, now: Moment) -> Bool {
  if @holder() is not none and @holder() != before.holder() {
    @question?.round.turns.last()?.began == now
  }
}
