// The kilns' thermometers and switches.
import ./panel { Order, Report }
import ./units { Temperature }

pub const answer_time = 2s

pub port Devices {
  read_thermometer(kiln: Size) within answer_time -> reading(Temperature) | no_answer
  set_switch(kiln: Size, order: Order) within answer_time -> reported(Report) | no_answer
}
