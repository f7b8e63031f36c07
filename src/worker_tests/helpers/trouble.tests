// Things that go wrong with a kiln.
import /src/devices { Devices }
import /src/fake_kilns { FakeKilns, Fault }
import ./judging { forget_climb, forget_history }
import ./printed { output }
import ./rig { limit, sleep, trio }

with Devices = FakeKilns.new(limit, trio)

pub fn go_silent(span: Duration) {
  Devices.kilns[0].thermometer = :silent
  sleep(span)
  Devices.kilns[0].thermometer = :working
}

pub fn misread(celsius: F64, span: Duration) {
  Devices.kilns[0].wrong_reading = celsius
  sleep(span)
  Devices.kilns[0].wrong_reading = none
}

// The fake refuses a reading that's off its scale at once, as the real provider does.
pub const no_answer = 9999.0

// Breaks a switch at a moment when its heater is on, or off.
pub fn break_switch(kiln: Size, fault: Fault, while_on: Bool) {
  while Devices.kilns[kiln].is_on != while_on { sleep(1s) }
  Devices.kilns[kiln].switch = fault
}

// Mends both of kiln a's devices. Nothing could have been done for its load until now.
pub fn mend_devices() {
  Devices.kilns[0].thermometer = :working
  Devices.kilns[0].switch = :working
  sleep(1m)
  Devices.catch_up()
  forget_history(0)
}

// Kiln a gets no heat for this long, and is then judged by how gently it's warmed back.
pub fn cut_heater(span: Duration) {
  Devices.kilns[0].is_heater_cut = true
  sleep(span)
  forget_climb(0)
  Devices.kilns[0].is_heater_cut = false
}

pub fn let_heat_out(celsius: Int, is_in_air: Bool = false, kiln: Size = 0) {
  for _ in 0..20 {
    sleep(500ms)
    Devices.catch_up()
    edit fake = Devices.kilns[kiln]
    step = F64(celsius) / 20.0
    if is_in_air { fake.air_chill += step } else { fake.celsius -= step }
  }
}

// One of kiln k0's devices fails for a while, once its firing has begun.
pub data Breakdown { device: BrokenDevice, after_minutes: u8, minutes: BrokenMinutes }

pub fn Breakdown.happen(self) {
  while not output().contains("k0: started") and not output().contains("stopping") { sleep(1m) }
  sleep(1m + 1m * @after_minutes)

  // The load may be past needing heat, so this doesn't wait long for its heater.
  while_on = @device is not :switch_off
  for _ in 0..300 {
    if Devices.kilns[0].is_on != while_on { sleep(1s) }
  }

  match @device {
    :thermometer => Devices.kilns[0].thermometer = :silent
    :switch_off | :switch_on => Devices.kilns[0].switch = :silent
    :mute_switch => Devices.kilns[0].switch = :mute
    :welded_switch => Devices.kilns[0].switch = :welded
  }

  sleep(1m * @minutes)
  Devices.kilns[0].thermometer = :working
  Devices.kilns[0].switch = :working
}

pub type BrokenDevice = thermometer | switch_off | switch_on | mute_switch | welded_switch
type BrokenMinutes = Int where 1 <= it <= 60

// Something goes wrong with kiln a, for so many minutes or else for good.
pub data Mishap { kind: MishapKind, at_minute: u8, minutes: BrokenMinutes? }

pub fn Mishap.happen(self) {
  sleep(1m + 1m * @at_minute)
  @set(is_broken: true)
  minutes = @minutes else return
  sleep(1m * minutes)
  @set(is_broken: false)
}

fn Mishap.set(self, is_broken: Bool) {
  edit fake = Devices.kilns[0]
  match @kind {
    :thermometer => fake.thermometer = if is_broken { :silent } else { :working }
    :cut_heater => fake.is_heater_cut = is_broken
    :silent_switch => fake.switch = if is_broken { :silent } else { :working }
    :mute_switch => fake.switch = if is_broken { :mute } else { :working }
  }
}

type MishapKind = thermometer | cut_heater | silent_switch | mute_switch
