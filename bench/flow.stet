// A made-up flow of status lines from 40 machines, in key=value, JSON and syslog forms. It's the
// same on every run.
import random
import time

const machine_count = 40
const roles = ["web", "db", "cache", "queue", "edge"]
const warnings = ["disk almost full", "upstream timed out", "fan speed low", "clock drift"]

type Form = key_value | json | syslog

type Machine {
  name: Text,
  form: Form,
  process_id: Int,
  sequence: Int,
  requests: Int,
  cpu: Int,          // in tenths of a percent
  memory: Int,       // in megabytes
  temperature: Int,  // in degrees
}

pub type Flow { rng: random.Rng, now_ms: Int = 1_799_366_400_000, machines: List<Machine> }

pub fn Flow.new() -> Flow {
  var rng = random.new(1)
  machines = List.filled_by(machine_count, number => Machine {
    name: "{roles[number % roles.size]}-{number.zero_pad(2)}",
    form: Form.all[number % Form.all.size],
    process_id: rng.between(300, 30_000),
    sequence: rng.below(100_000),
    requests: rng.below(1_000_000),
    cpu: rng.below(1000),
    memory: rng.between(500, 8000),
    temperature: rng.between(35, 75),
  })

  Flow { rng, machines }
}

// Returns the next whole lines, which come to at least `size` bytes.
pub fn Flow.next_lines(edit self, size: Size) -> List<u8> {
  var text = ""
  while text.size < size {
    @now_ms += @rng.below(50)
    edit machine = @machines[@rng.below(machine_count)]
    machine.drift(edit @rng)
    request_id = if @rng.chance(0.1) { (@rng.next() >> 16).hex(12) } else { none }
    warning = if @rng.chance(0.005) { warnings[@rng.below(warnings.size)] } else { none }
    machine.report(Moment.from_ms(@now_ms), request_id, warning, edit text)
  }

  text.into_bytes()
}

fn Machine.drift(edit self, edit rng: random.Rng) {
  @sequence += 1
  @requests += rng.below(200)
  @cpu = (@cpu + rng.between(-20, 20)).clamp(0, 1000)
  @memory = (@memory + rng.between(-4, 4)).clamp(500, 8000)
  if rng.chance(0.2) {
    @temperature = (@temperature + rng.between(-1, 1)).clamp(35, 75)
  }
}

fn Machine.report(self, now: Moment, request_id: Text?, warning: Str?, edit text: Text) {
  cpu = "{@cpu / 10}.{@cpu % 10}"
  level = if warning is none { "info" } else { "warn" }
  match @form {
    :key_value => {
      text.add("ts={now} host={@name} level={level} seq={@sequence} cpu={cpu} mem={@memory}")
      text.add(" temp={@temperature} requests={@requests}")
      if request_id is some(id) { text.add(" req={id}") }
      if warning is some(message) { text.add(" msg=\"{message}\"") }
    }
    :json => {
      text.add("\{\"ts\":{now.ms()},\"host\":\"{@name}\",\"level\":\"{level}\",\"seq\":{@sequence}")
      text.add(",\"cpu\":{cpu},\"mem_mb\":{@memory},\"temp\":{@temperature}")
      if request_id is some(id) { text.add(",\"req\":\"{id}\"") }
      if warning is some(message) { text.add(",\"msg\":\"{message}\"") }
      text.add("}")
    }
    :syslog => {
      clock = time.time_of_day(now)
      text.add("<{if warning is none { 30 } else { 28 }}>Jan {time.date(now).day} ")
      text.add("{clock.hour.zero_pad(2)}:{clock.minute.zero_pad(2)}:{clock.second.zero_pad(2)} ")
      text.add("{@name} statusd[{@process_id}]: {warning else "health check ok"}, load {cpu}%")
      text.add(", served {@requests}")
      if request_id is some(id) { text.add(", request {id}") }
    }
  }

  text.add("\n")
}
