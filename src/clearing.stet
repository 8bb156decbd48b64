// The clearing service's HTTP API, which README.md describes. Every call is safe to repeat, and is
// answered with the batch's statement.
import format
import json { Json }
import system
import time { Date }
import web
import ./books { NewBatch, Statement }
import ./contribution { BatchNumber, Outcome }
import ./employee { Line, Period }
import ./funds { Bounce, Fund, Reason }
import ./money { Cents }

pub type Clearing { api: web.Client }

// The call gave no statement. It may or may not have had an effect.
pub data NoStatement { why: Text }

pub fn from_env() -> Clearing {
  api = web.from_env(url: "CLEARING_URL", bearer: "CLEARING_TOKEN")
  Clearing { api: web.Client { ..api, timeout: 60s, retry: web.Retry { max_attempts: 3 } } }
}

pub fn Clearing.submit(self, batch: NewBatch) -> Statement {
  body = json.encode(Submission { lines: batch.lines.map(to_wire) })
  @ask("PUT", "/batches/{batch.number}", batch.number, :json(body))
}

pub fn Clearing.statement(self, number: BatchNumber) -> Statement {
  @ask("GET", "/batches/{number}", number)
}

// Settles a batch that the service may or may not have. If it has it, nothing changes. Otherwise it
// promises never to take it, even if the submission is still on its way.
pub fn Clearing.withdraw(self, number: BatchNumber) -> Statement {
  @ask("PUT", "/batches/{number}/withdrawal", number)
}

fn Clearing.ask(
  self,
  method: Str,
  path: Url,
  number: BatchNumber,
  body: web.Body = :empty,
) -> Statement {
  // A statement is as long as its batch, and a batch has no limit.
  call = web.Request { method, body, max_body: system.no_limit }
  reply = @api.request(path, call).parse_json<Reply>() catch e {
    fail NoStatement { why: e.operator_message() }
  }

  if reply.batch != number {
    fail NoStatement { why: "the reply is about batch {reply.batch}" }
  }

  match reply.status {
    :accepted => :accepted(reply.lines.map(from_wire))
    :withdrawn => :withdrawn
  }
}

// ## What goes over the wire

data WireLine {
  employee: Text,
  period_start: Date,
  period_end: Date,
  fund: Fund,
  account: Text,
  cents: Cents,
}

data Submission is Json { lines: List<WireLine> }
data Reply is Json { batch: Int, status: ReplyStatus, lines: List<ReplyLine> = [] }
type ReplyStatus = accepted | withdrawn

data ReplyLine {
  sent: format.Flat<WireLine>,
  status: LineStatus,
  reason: Text?,
  note: Text?,
  returned_cents: Cents?,
}

type LineStatus = pending | delivered | bounced

fn to_wire(line: Line) -> WireLine {
  Line { employee, period, fund, account, cents } = line
  WireLine { employee, period_start: period.start, period_end: period.end, fund, account, cents }
}

fn from_wire(reply: ReplyLine) -> (Line, Outcome) {
  claim to_wire(result.0) == reply.sent.value

  // Nothing counts as delivered, closed or back unless the reply says so.
  claim match result.1 {
    :pending => reply.status is :pending
    :delivered => reply.status is :delivered
    :bounced(bounce) => reply.status is :bounced
      and bounce.returned_cents == (reply.returned_cents else 0)
      and (bounce.reason is :account_closed) == (reply.reason == "account_closed")
    :withdrawn => false
  }

  WireLine { employee, period_start, period_end, fund, account, cents } = reply.sent.value
  period = Period { start: period_start, end: period_end }
  outcome: Outcome = match reply.status {
    :pending => :pending
    :delivered => :delivered
    :bounced => :bounced(Bounce {
      reason: Reason.from_name(reply.reason else "") else :other,
      note: reply.note else "",
      returned_cents: reply.returned_cents else 0,
    })
  }

  (Line { employee, period, fund, account, cents }, outcome)
}
