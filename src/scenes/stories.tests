// Stories that span months, both random and written out.
import server/scenarios { Peers }
import ../fake_clearing { Answer, FakeClearing }
import ./story_runner { FundName, Link, Span, Start, Step, Story, play }

with scenarios
with Peers = FakeClearing()

test "in any story, the books agree with the service, and every cent arrives once" (story: Story) {
  set_time_limit(120s)
  play(story)
}

// Random stories seldom line up this many steps.
test "a late bounce is heard, however late it is" {
  play([
    :deliver_all,
    :pass(each(Span.thirty_days, Span.thirty_one_days)),
    :answer(:ann, :closes_late),
    :answer(:ann, each(Answer.gives_back_part, Answer.gives_back)),
    :earn(:ann, 2, 50),
    :send_over(each(Link.all), each(false, true)),
  ])
}

test "returned money waits for the day that a future choice begins" {
  play([
    :answer(:ann, each(Answer.closes, Answer.merges)),
    :answer(:ann, :gives_back),
    :choose(:ann, each(FundName.a, FundName.b), each(Start.tomorrow, Start.next_month)),
    :send,
    :pass(each(Span.one_day, Span.thirty_days)),
  ])
}

test "whatever two funds on a path say, money goes only where the model sends it" {
  play([
    :answer(:ann, each(Answer.merges, Answer.refuses, Answer.closes)),
    :answer(:ann, :gives_back),
    :merge(:a, :b, each(Start.today, Start.tomorrow)),
    :earn(:bob, 2, 50),
    :send,
    :answer(:bob, each(Answer.merges, Answer.refuses, Answer.closes)),
    :answer(:bob, :gives_back),
    each(Step.merge(:b, :c, :last_week), Step.cancel_merger(:a), Step.choose(:bob, :b, :today)),
    :pass(:one_day),
  ])
}

test "whatever is heard before and after a retry, money goes only where the model sends it" {
  set_time_limit(120s)
  play([
    :answer(:ann, each(Answer.merges, Answer.refuses, Answer.closes)),
    :answer(:ann, each(Answer.gives_back_part, Answer.gives_back)),
    :earn(:ann, 3, 50),
    :poll,
    :answer(:bob, :refuses),
    each(Step.poll, Step.merge(:a, :b, :today), Step.send_over(:going_back, true)),
    :retry(:a),
    :answer(:ann, :gives_back),
    :answer(:bob, :gives_back),
    :send,
    :answer(:ann, :refuses),
    :answer(:ann, :gives_back),
    :poll,
    :retry(each(FundName.a, FundName.b)),
  ])
}

test "no batch follows an unconfirmed one, even with --anyway" {
  play([
    :earn(:ann, 2, 50),
    :send_over(each(Link.unheard, Link.down), true),
    :earn(:bob, 2, 70),
    :pass(each(Span.one_day, Span.thirty_one_days)),
    :send_over(each(Link.all), true),
  ])
}

test "whatever follows a dispute, its money waits until that batch agrees with the books" {
  play([
    :answer(:ann, :merges),
    :answer(:bob, :merges),
    :answer(:ann, :gives_back),
    :answer(:bob, :gives_back),
    :poll,
    :send_over(each(Link.going_back, Link.differing), true),
    :choose(:ann, :b, :today),
    :choose(:bob, :b, :today),
    :earn(:ann, 2, 50),
    :earn(:ann, 3, 70),
    :send_over(each(Link.all), each(false, true)),
  ])
}

test "a line in dispute is shown, whatever had become of it" {
  play([
    :earn(:ann, 2, 50),
    :send,
    :answer(:ann, each(Answer.delivers, Answer.merges)),
    :answer(:ann, each(Answer.gives_back_part, Answer.gives_back)),
    :choose(:ann, :b, :today),
    :send,
    :deliver_all,
    :send_over(each(Link.going_back, Link.differing), false),
  ])
}

test "whatever follows a closed account in a differing reply, no money goes there" {
  play([
    :answer(:ann, :closes),
    :earn(:ann, 3, 70),
    :send_over(:differing, each(false, true)),
    :retry(:a),
    :send_over(each(Link.all), true),
  ])
}

test "a choice is warned of just when today's mergers lead it to a closed account" {
  play([
    :answer(:ann, :closes),
    :answer(:ann, :gives_back),
    :choose(:ann, :b, :today),
    :send,
    :answer(:ann, each(Answer.closes, Answer.refuses)),
    :poll,
    :merge(:c, :b, each(Start.today, Start.tomorrow)),
    :merge(:b, :a, :last_week),
    :choose(:ann, each(FundName.b, FundName.c), each(Start.today, Start.next_month)),
    :choose(:bob, :c, :today),
  ])
}
