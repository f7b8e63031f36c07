// What the worker tells the studio.
must only panic explicitly

import system
import ./request { Refusal, Segment }
import ./units { Celsius, Temperature, degree }

pub table Alarm      | text: Str {
  thermometer_failed | "the thermometer gives no usable reading"
  switch_failed      | "the switch doesn't confirm its orders"
  cooling_too_fast   | "the load is cooling too quickly"
  too_hot            | "the kiln is hotter than its program"
  stalled            | "the kiln isn't reaching its temperature"
  heating_too_slowly | "the kiln is heating far too slowly"
  missed_soak        | "the load missed its annealing soak"
  unmeasured_soak    | "the annealing soak wasn't measured"
}

pub table Wait | text: Str {
  for_power    | "it could starve another load of heat"
  for_devices  | "its thermometer or switch hasn't answered"
  in_line      | "an earlier firing is waiting for power"
}

pub table Outcome | text: Str {
  completed       | "finished"
  cut_short       | "brought down early"
  given_up        | "given up for want of its switch"
}

// A load's temperature, as it's reported.
pub type Figure = plain(Temperature) | estimated(Temperature)

// What happened at one kiln.
pub type News =
  | accepted
  | waiting(Wait)
  | started(Figure)
  | starting_over
  | began(Segment)
  | coming_down(Figure)
  | piece_added
  | annealing(at: Celsius, minutes: Int)
  | ended(Outcome, Figure)
  | dropped
  | left_hot(Figure)
  | alarm(Alarm)
  | all_clear(Alarm)

pub type Event =
  | at_kiln(Text, News)
  | refused(line: Int, Refusal)
  | short_of_power(is_short: Bool)
  | input_given_up
  | stopping

pub fn Event.text(self) -> Text {
  match self {
    :at_kiln(name, news) => "{name}: {news.text()}"
    :refused(line, refusal) => "line {line} refused: {system.unquoted_line(refusal.reason())}"
    :short_of_power(true) => "ALARM: there isn't enough power for every load"
    :short_of_power(false) => "alarm over: there isn't enough power for every load"
    :input_given_up => "no more input is read after Ctrl-Z, but the firings carry on"
    :stopping => "stopping: bringing every load down safely"
  }
}

fn News.text(self) -> Text {
  match self {
    :accepted => "accepted"
    :waiting(wait) => "waiting: {wait.text}"
    :started(figure) => "started at {figure.text()}"
    :starting_over => "starting over: the kiln is cooler than it last read"
    :began(segment) => {
      soak = if segment.soak_minutes > 0 { ", then soaking {segment.soak_minutes} min" } else { "" }
      "ramping to {segment.to} C at {segment.rate} C/h{soak}"
    }
    :coming_down(figure) => "coming down from {figure.text()}"
    :piece_added => "piece added"
    :annealing(at, minutes) => "annealing at {at} C for {minutes} min"
    :ended(outcome, figure) => "{outcome.text}, and left to cool from {figure.text()}"
    :dropped => "dropped without starting"
    :left_hot(figure) =>
      "ALARM: the load is at {figure.text()} with no heat, and will cool too quickly"
    :alarm(alarm) => "ALARM: {alarm.text}"
    :all_clear(alarm) => "alarm over: {alarm.text}"
  }
}

fn Figure.text(self) -> Text {
  match self {
    :plain(temperature) => celsius(temperature)
    :estimated(temperature) => "an estimated {celsius(temperature)}"
  }
}

fn celsius(temperature: Temperature) -> Text { "{(temperature + degree / 2).floor_div(degree)} C" }

test celsius {
  520 * degree - 1    => "520 C"
  520 * degree + 1799 => "520 C"
  -3 * degree         => "-3 C"
}
