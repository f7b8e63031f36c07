// Kilns and loads for tests to draw at random.
import system { FakeStdin }
import /src/devices { Devices }
import /src/fake_kilns { FakeKilns }
import /src/glass { Anneal, Glass }
import /src/kiln { Kiln }
import /src/samples { Step, request_line, sample_kiln }
import ./rig { ask_to_fire, limit, trio }

with Devices = FakeKilns.new(limit, trio), Stdin = FakeStdin.new("")

pub type Percent = Int where 75 <= it <= 125
pub type RoughPercent = Int where 60 <= it <= 160
pub type AnyHeating = Int where 500 <= it <= 3000
pub type LongTurn = Int where 10 <= it <= 60

// A turn should be ten times as long as this.
pub type SwitchMs = Int where 0 <= it <= 1000

pub type StartupSeconds = Int where 0 <= it <= 30
pub type Peak = Int where 450 <= it <= 820

// These need from 33 to 42 turns, and annealing needs 13 or 14.
pub type GreedyPeak = Int where 1200 <= it <= 1540

pub type SafeCooling = Int where 60 <= it <= 200

// A kiln and a load of the sizes that studios have, with power for any one of them.
pub data Job {
  kilowatts: Kilowatts,
  heating: Heating,
  heat_loss: HeatLoss,
  peak: Peak,
  safe_cooling: SafeCooling,
  asked_at_minute: u8,
}

type Kilowatts = Int where 2 <= it <= 10
type Heating = Int where 500 <= it <= 700
type HeatLoss = Int where 25 <= it <= 50

// Loads a kiln for each job, and returns those kilns.
pub fn ask_for_jobs(jobs: [Job]) -> List<Kiln> {
  kilns = List.filled_by(jobs.size, at => Kiln {
    ..sample_kiln("k{at}", jobs[at].kilowatts * 1000),
    heating: jobs[at].heating,
    heat_loss: jobs[at].heat_loss,
  })

  Devices.kilns = FakeKilns.new(limit, kilns).kilns
  for at, job in jobs {
    Devices.kilns[at].safe_cooling = F64(job.safe_cooling)
    line = request_line("k{at}", job.safe_cooling, [(500, job.peak, 20), (60, job.peak - 30, 0)])
    Stdin.after(1m * job.asked_at_minute, "{line}\n")
  }

  kilns
}

// A load with an annealing range, which may be found hot. Its program goes to any temperatures,
// and falls as fast as the range allows.
pub data Batch {
  from: AnnealingPoint,
  soak_minutes: SoakMinutes,
  safe_cooling: SafeCooling,
  has_faster_end: Bool,
  found_at: Peak?,
  stays: Stays,
}

pub fn Batch.ask(self, kiln: Size, after: Duration = 0s) {
  var program = List<Step>(), last = 2000
  for stay in @stays {
    is_slow = stay.celsius < min(last, @from)
    program.push((if is_slow { @safe_cooling } else { 600 }, stay.celsius, u32(stay.minutes)))
    last = stay.celsius
  }

  anneal = Anneal {
    from: @from,
    soak_minutes: u32(@soak_minutes),
    to: @from - 100,
    cooling_below: if @has_faster_end { 300 } else { none },
  }

  Devices.kilns[kiln].celsius = F64(@found_at else 20)
  ask_to_fire(program, Glass { safe_cooling: @safe_cooling, anneal }, kiln, after)
}

// Whether the glass had any soak that it came to need.
pub fn Batch.had_soak(self, kiln: Size) -> Bool {
  fake = Devices.kilns[kiln]
  fake.peak < F64(@from - 4) or fake.annealed_minutes >= F64(@soak_minutes)
}

data Stay { celsius: StayCelsius, minutes: SoakMinutes }

type AnnealingPoint = Int where 470 <= it <= 520
pub type SoakMinutes = Int where 0 <= it <= 60
type StayCelsius = Int where 350 <= it <= 600
type Stays = List<Stay> where it.size <= 3
