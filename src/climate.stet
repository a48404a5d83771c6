// What the water's temperature and pH do to its chemistry, and to all that lives in it.

// These are worked out once, since every tank needs them every minute.
pub data Climate {
  // The oxygen in fresh water that's in balance with the air at sea level, in mg/L.
  oxygen_saturation: F64,
  // The share of the ammonia that's NH3, which is the form that poisons fish.
  free_ammonia_share: F64,
  // How fast fish digest and breathe, where 1 is their pace at 20 °C.
  fish_pace: F64,
  // How fast the filter's bacteria age, where 1 is their pace at 20 °C.
  bacteria_pace: F64,
  // How much of their work the bacteria can do at this pH. Acid water stalls them.
  bacteria_comfort: F64,
}

pub fn Climate.new(celsius: F64, ph: F64) -> Climate {
  Climate {
    oxygen_saturation: oxygen_saturation(celsius),
    free_ammonia_share: free_ammonia_share(celsius, ph),
    fish_pace: F64(2.0).pow((celsius - 20.0) / 10.0),
    bacteria_pace: F64(1.07).pow(celsius - 20.0),
    bacteria_comfort: 1.0 / (1.0 + F64(10.0).pow(6.2 - ph)),
  }
}

fn kelvin(celsius: F64) -> F64 { celsius + 273.15 }

// This is Benson and Krause's fit.
fn oxygen_saturation(celsius: F64) -> F64 {
  x = 1.0 / kelvin(celsius)
  (-139.34411 + x * (1.575701e5 + x * (-6.642308e7 + x * (1.2438e10 - x * 8.621949e11)))).exp()
}

// This is Emerson's fit.
fn free_ammonia_share(celsius: F64, ph: F64) -> F64 {
  pka = 0.09018 + 2729.92 / kelvin(celsius)
  1.0 / (1.0 + F64(10.0).pow(pka - ph))
}
