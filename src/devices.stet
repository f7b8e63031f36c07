// The kilns' thermometers and switches.
import ./panel { Order, Report }
import ./units { Temperature }

pub port Devices {
  read_thermometer(kiln: Size) within 2s -> reading(Temperature) | no_answer
  set_switch(kiln: Size, order: Order) within 2s -> reported(Report) | no_answer
}
