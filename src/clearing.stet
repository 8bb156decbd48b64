// The clearing service's HTTP API, which README.md describes. Every call is safe to repeat, and is
// answered with the batch's statement.
import format
import json { Json }
import system
import time { Date }
import web
import ./books { NewBatch, Statement }
import ./contribution { BatchNumber, Outcome }
import ./funds { Bounce, Fund, Reason }
import ./lines { Line }
import ./money { Cents }
import ./periods { Period }

pub type Clearing { api: web.Client }

// What a call found out. The lines that say that an account is closed are kept apart, because they
// count even if the rest of the reply is of no use.
pub type News { pub readonly closed: List<Line> = [], pub readonly answer: Answer }
  claim if @answer is :statement(:accepted(listed)) {
    every (line, outcome) in listed { not outcome.closes_account() or @closed.has(line) }
  }

// A call that gave no statement may or may not have had an effect.
pub type Answer = statement(Statement) | no_statement(why: Text)

pub fn News.into_answer(take self) -> Answer { take @answer }

pub fn from_env() -> Clearing {
  api = web.from_env(url: "CLEARING_URL", bearer: "CLEARING_TOKEN")
  Clearing { api: web.Client { ..api, timeout: 60s, retry: web.Retry { max_attempts: 3 } } }
}

pub fn Clearing.submit(self, batch: NewBatch) -> News {
  body = json.encode(Submission { lines: batch.lines.map(to_wire) })
  @ask("PUT", "/batches/{batch.number}", batch.number, :json(body))
}

pub fn Clearing.statement(self, number: BatchNumber) -> News {
  @ask("GET", "/batches/{number}", number)
}

// Settles a batch that the service may or may not have. If it has it, nothing changes. Otherwise it
// promises never to take it, even if the submission is still on its way.
pub fn Clearing.withdraw(self, number: BatchNumber) -> News {
  @ask("PUT", "/batches/{number}/withdrawal", number)
}

fn Clearing.ask(
  self,
  method: Str,
  path: Url,
  number: BatchNumber,
  body: web.Body = :empty,
) -> News {
  // A statement is as long as its batch, and a batch has no limit.
  call = web.Request { method, body, max_body: system.no_limit }
  response = @api.request(path, call) catch e {
    return News { answer: :no_statement(e.operator_message()) }
  }

  reply = response.parse_json<Reply>() catch e {
    closed = salvage_closed_lines(response.lossy_text())
    return News { closed, answer: :no_statement(e.operator_message()) }
  }

  read_reply(reply, number)
}

fn read_reply(reply: Reply, number: BatchNumber) -> News {
  // Whatever else the reply says, no closed account is left out, and none is made up.
  claim every line: Line {
    result.closed.has(line) == any each in reply.lines {
      from_wire(each).0 == line and each.status is :bounced and each.reason == "account_closed"
    }
  }

  listed = reply.lines.map(from_wire)
  closed = reply.lines
    .filter(line => says_closed(line.status.name, line.reason else ""))
    .map(line => line.sent.value.line())
  answer: Answer = match reply.status {
    _ if reply.batch != number => :no_statement("the reply is about batch {reply.batch}")
    :accepted => :statement(:accepted(listed))
    :withdrawn => :statement(:withdrawn)
  }

  News { closed, answer }
}

// Reads each line on its own, so that one which can't be read hides no other.
fn salvage_closed_lines(body: Str) -> List<Line> {
  reply = json.parse_with(body, json.Options { allow_duplicates: true }) catch _ { return [] }
  items = reply.at("lines").items() catch _ { return [] }
  items.filter_map(item => {
    line = item.decode<BareLine>() catch _ { return none }
    if says_closed(line.status, line.reason) { line.sent.value.line() } else { none }
  })
}

// Whether a line with this status and reason reports that its account is closed.
fn says_closed(status: Str, reason: Str) -> Bool {
  status == "bounced" and reason == "account_closed"
}

// ## What goes over the wire

data WireLine {
  employee: Text,
  period_start: Date,
  period_end: Date,
  fund: Fund,
  account: Text,
  cents: Cents,
}

data Submission is Json { lines: List<WireLine> }
data Reply is Json { batch: Int, status: ReplyStatus, lines: List<ReplyLine> = [] }
type ReplyStatus = accepted | withdrawn

data ReplyLine {
  sent: format.Flat<WireLine>,
  status: LineStatus,
  reason: Text?,
  note: Text?,
  returned_cents: Cents?,
}

type LineStatus = pending | delivered | bounced

// As much of a ReplyLine as it takes to close an account.
data BareLine is Json { sent: format.Flat<WireLine>, status: Text, reason: Text }

fn WireLine.line(self) -> Line {
  WireLine { employee, period_start, period_end, fund, account, cents } = self
  Line { employee, period: Period { start: period_start, end: period_end }, fund, account, cents }
}

fn to_wire(line: Line) -> WireLine {
  Line { employee, period, fund, account, cents } = line
  WireLine { employee, period_start: period.start, period_end: period.end, fund, account, cents }
}

fn from_wire(reply: ReplyLine) -> (Line, Outcome) {
  claim to_wire(result.0) == reply.sent.value

  // Nothing counts as delivered, closed or back unless the reply says so.
  claim match result.1 {
    :pending => reply.status is :pending
    :delivered => reply.status is :delivered
    :bounced(bounce) => reply.status is :bounced
      and bounce.returned_cents == (reply.returned_cents else 0)
      and (bounce.reason is :account_closed) == (reply.reason == "account_closed")
    :withdrawn => false
  }

  outcome: Outcome = match reply.status {
    :pending => :pending
    :delivered => :delivered
    :bounced => :bounced(Bounce {
      reason: Reason.from_name(reply.reason else "") else :other,
      note: reply.note else "",
      returned_cents: reply.returned_cents else 0,
    })
  }

  (reply.sent.value.line(), outcome)
}
