// A clearing service for tests, written from the API in README.md. It checks the rules at each
// batch that it takes.
import json { Json }
import server/scenarios { FakeResponse, PeerRequest, Peers }

pub data FakeLine is Json {
  employee: Text,
  period_start: Text,
  period_end: Text,
  fund: Text,
  account: Text,
  cents: Int,
  status: Text = "pending",
  reason: Text? = none,
  note: Text? = none,
  returned_cents: Int? = none,
}

data Submission is Json { lines: List<FakeLine> }
data FakeBatch is Json { batch: Int, status: Text, lines: List<FakeLine> = [] }

// A way to misreport the batches.
pub type Fib = all_pending(employee: Text) | without_last_line(batch: Int)

pub shared type FakeClearing {
  batches: Map<Int, FakeBatch> = Map(),
  hidden_batch: Int? = none,  // It can't be polled.
  unpolled: List<Int> = [],   // The resender isn't expected to know these batches' latest news.
  fib: Fib? = none,
  bodies: Map<Int, List<u8>> = Map(),  // These replace their batches' replies.
}

pub fn FakeClearing.new() -> FakeClearing { FakeClearing {} }

pub FakeClearing is Peers {
  fn respond(edit self, request: PeerRequest) -> FakeResponse {
    if request.header("authorization") != "Bearer placeholder-token" {
      return FakeResponse { status: 401 }
    }

    [_, "batches", digits, ..] = request.route else return FakeResponse { status: 404 }
    number = digits.to_int() else return FakeResponse { status: 404 }
    match request.route {
      ["PUT", _, _] => if not @batches.has(number) {
        submission = json.try_decode<Submission>(request.body) else panic("a malformed batch")
        polled = @batches.keys().filter(each => not @unpolled.has(each)).map(each => @reply(each))
        for line in submission.lines { check_line(polled, line) }
        @batches[number] = FakeBatch { batch: number, status: "accepted", lines: submission.lines }
      }
      ["PUT", _, _, "withdrawal"] => if not @batches.has(number) {
        @batches[number] = FakeBatch { batch: number, status: "withdrawn" }
      }
      ["GET", _, _] if @batches.has(number) and @hidden_batch != number => {}
      else => return FakeResponse { status: 404 }
    }

    FakeResponse { body: json.encode(@reply(number)), binary_body: @bodies.get(number) }
  }
}

fn FakeClearing.reply(self, number: Int) -> FakeBatch {
  var batch = copy @batches[number]
  match @fib {
    some(:all_pending(employee)) => for edit line in batch.lines {
      if line.employee == employee {
        line = FakeLine { ..line, status: "pending", reason: none, returned_cents: none }
      }
    }
    some(:without_last_line(short)) => if number == short { _ = batch.lines.pop() }
    none => {}
  }

  batch
}

fn check_line(batches: [FakeBatch], line: FakeLine) {
  expect line.cents > 0
  for batch in batches {
    for earlier in batch.lines.filter(each => each.employee == line.employee) {
      expect not (earlier.fund == line.fund and earlier.reason == "account_closed")
    }
  }
}

pub fn FakeClearing.hide(edit self, batch: Int?) { @hidden_batch = batch }

pub fn FakeClearing.misreport(edit self, take fib: Fib?) { @fib = fib }

pub fn FakeClearing.answer_with(edit self, batch: Int, body: [u8]) { @bodies[batch] = body }

pub fn FakeClearing.expect_polls(edit self, numbers: [Int]) {
  @unpolled = @batches.keys().filter(number => not numbers.has(number))
}

// The lines as a poll would get them. A batch that's withdrawn, or never arrived, has none.
pub fn FakeClearing.lines_in(self, batch: Int) -> List<FakeLine> {
  if @batches.has(batch) { @reply(batch).lines } else { [] }
}

// Every line that the service has taken, in order.
pub fn FakeClearing.lines(self) -> List<FakeLine> {
  @batches.values().flat_map(batch => batch.lines)
}

// The same, as in "ann 2027-02-28 A 12000".
pub fn FakeClearing.taken(self) -> List<Text> {
  @lines().map(line => "{line.employee} {line.period_end} {line.fund} {line.cents}")
}

// ## What the funds do

pub fn FakeClearing.deliver(edit self, batch: Int, employee: Str) {
  for edit line in @batches[batch].lines {
    if line.employee == employee { line.status = "delivered" }
  }
}

pub fn FakeClearing.bounce(
  edit self,
  batch: Int,
  employee: Str,
  reason: Str,
  is_back: Bool = true,
) {
  for edit line in @batches[batch].lines {
    if line.employee != employee { continue }
    line.status = "bounced"
    line.reason = reason
    line.returned_cents = if is_back { line.cents } else { none }
  }
}

pub fn FakeClearing.give_back(edit self, batch: Int, employee: Str, cents: Int) {
  for edit line in @batches[batch].lines {
    if line.employee == employee { line.returned_cents = cents }
  }
}

pub type Answer = delivers | closes | merges | refuses | closes_late | gives_back_part | gives_back

// Gives the answer for each of the employee's lines that it applies to.
pub fn FakeClearing.answer_all(edit self, employee: Str, answer: Answer) {
  for _, edit batch in @batches {
    for edit line in batch.lines {
      if line.employee != employee { continue }
      match (line.status[..], answer) {
        ("pending", :delivers) => line.status = "delivered"
        ("pending", :closes) => (line.status, line.reason) = ("bounced", "account_closed")
        ("pending", :merges) => (line.status, line.reason) = ("bounced", "fund_merged")
        ("pending", :refuses) => (line.status, line.reason) = ("bounced", "unknown_member")
        ("delivered", :closes_late) => (line.status, line.reason) = ("bounced", "account_closed")
        ("bounced", :gives_back_part) =>
          line.returned_cents = line.returned_cents else (line.cents - 1)
        ("bounced", :gives_back) => line.returned_cents = line.cents
        else => {}
      }
    }
  }
}
