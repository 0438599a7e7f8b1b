// Made-up files and their options, which several of these tests share.
import ../helpers { field_of, ibm32, record_of }

pub fn label(text: Str) -> List<u8> { record_of(ibm32, text) }

pub fn temperature(month: Int) -> List<u8> {
  field_of(ibm32, [256.0 + 16.0 * F64(month), 272.0 + 16.0 * F64(month)])
}

pub fn cloud(month: Int) -> List<u8> { field_of(ibm32, [0.125 * F64(month), 0.25]) }

pub const monthly_hints = "--grid 2x1 --range t=180..330 --range fraction=0..1"

fn ramp(first: F64, rise: F64) -> List<u8> {
  field_of(ibm32, List.filled_by(6, cell => first + rise * F64(cell)))
}

pub const control_run = concat([
  label("CONTROL") + ramp(512.0, 256.0),
  label("JAN") + ramp(65536.0, 256.0) + ramp(272.0, 1.0) + ramp(256.0, 1.0),
  label("FEB") + ramp(69632.0, 256.0) + ramp(288.0, 1.0) + ramp(257.0, 1.0),
])

pub const control_hints = "--grid 3x2 --grid 2x3 --range temperature=180..330"
  + " --range pressure=50000..110000 --range height=-500..9000"

pub const control_description = """
  # The control run
  axis, lon, degrees_east, 0 120 240
  axis, lat, degrees_north, 45 -45
  axis, plev, hPa, 850 500

  time, days since 1979-01-01, 360_day, 15, 30
  once, orog, m, height, lon lat
  step, ps, Pa, pressure, lon lat
  step, ta, K, temperature, lon lat plev
  """

pub const small_axes =
  "axis, lon, degrees_east, 0 180\naxis, lat, degrees_north, 0\naxis, plev, hPa, 850 500\n"

pub fn pair(first: F64, second: F64) -> List<u8> { field_of(ibm32, [first, second]) }

pub fn doubles(values: [F64]) -> List<u8> { values.flat_map(value => value.bits().be_bytes()) }

pub const rain_with_a_code = field_of(ibm32, [1.0, 100.0, 9999.0])

pub const sea_hints = "--grid 2x1 --range sst=250..310 --missing 9999"
pub const sea_and_land = pair(272.0, 9999.0) + pair(288.0, 9999.0)

pub const sea_description =
  "axis, lon, degrees_east, 0 180\naxis, lat, degrees_north, 45\nstep, tos, K, sst, lon lat\n"
