import ./helpers { ranges_of }

const weather = ranges_of("t=180..330 height=-500..9000")

fn parsed(contents: [u8]) -> Description { Description.parse("run.txt", contents, weather) }

test "each kind of line is read" {
  description = parsed("""
    axis, lon, degrees_east, 0 120   240
    axis,plev,hPa,8.5e2\t500
    step,  ta , K m-1 , t, lon plev
    time, days since 1979-01-01, 360_day, -15, 0.25
    once, orog, m, height, lon
    """)
  lon = Axis { name: "lon", units: "degrees_east", values: [0.0, 120.0, 240.0] }
  plev = Axis { name: "plev", units: "hPa", values: [850.0, 500.0] }
  expect description == Description {
    file_name: "run.txt",
    axes: [lon, plev],
    times: Times {
      units: "days since 1979-01-01",
      calendar: "360_day",
      first: -15.0,
      interval: 0.25,
    },
    once: [Quantity { name: "orog", units: "m", range_name: "height", axes: [lon.dimension()] }],
    each_step: [
      Quantity {
        name: "ta",
        units: "K m-1",
        range_name: "t",
        axes: [lon.dimension(), plev.dimension()],
      },
    ],
    names: Set.of(["lon", "plev", "ta", "orog"]),
  }
}

test "comments in any encoding, blank lines, CR LF and a byte-order mark are passed over" {
  contents = concat(["\u{feff}# 45", [0xb0], "N\r\n \t\r\n  # a, b\r\naxis, x, °E, 1\r\n"])
  expect parsed(contents) == parsed("axis, x, °E, 1")
}

test "any other line has to be UTF-8" {
  expect parsed(concat(["\naxis, x, ", [0xb0], "E, 1"])) fails BadLine {
    number: 2,
    mistake: :not_utf8,
  }
}

// The line is the eighth, and the ninth defines an axis too late for it.
fn mistake_in(line: Str) -> Mistake? {
  axes = ["a", "b", "c", "d"].map(name => "axis, {name}, m, 1 2\n").join("")
  _ = parsed("# A run\n\n{axes}step, ta, K, t, a\n{line}\naxis, late, m, 1") catch bad {
    expect bad.number == 8
    return bad.mistake
  }

  none
}

test mistake_in {
  "axis, A, m, -1 0 .5"          => none
  "once, t, K, t, c a b"         => none
  "axis, x, , 1"                 => :empty_part
  "axis, x, m, 1,"               => :empty_part
  "axis, x, m"                   => :unknown_form
  "axis, x, m, 1, 2"             => :unknown_form
  "Axis, x, m, 1"                => :unknown_form
  "time, days, 0, 1"             => :unknown_form
  "step, x, K, t"                => :unknown_form
  "axis, 2m, m, 1"               => :bad_name
  "step, _x, K, t, a"            => :bad_name
  "once, x y, K, t, a"           => :bad_name
  "axis, time, m, 1"             => :reserved_name
  "step, step, K, t, a"          => :reserved_name
  "axis, ta, m, 1"               => :repeated_name
  "once, ta, K, t, a"            => :repeated_name
  "step, a, K, t, a"             => :repeated_name
  "axis, x, m, 1 inf"            => :bad_number
  "axis, x, m, nan"              => :bad_number
  "axis, x, m, 1 # one"          => :bad_number
  "time, days, noleap, 1e999, 1" => :bad_number
  "time, days, noleap, 0, inf"   => :bad_number
  "axis, x, m, 850 500 700"      => :unordered_axis
  "axis, x, m, 1 2 2"            => :unordered_axis
  "axis, x, m, -0 0"             => :unordered_axis
  "time, days, noleap, 0, 0"     => :bad_interval
  "time, days, noleap, 0, -1"    => :bad_interval
  "step, x, K, gale, a"          => :unknown_range
  "step, x, K, t, late"          => :unknown_axis
  "step, x, K, t, ta"            => :unknown_axis
  "step, x, K, t, a b a"         => :bad_axes
  "step, x, K, t, a b c d"       => :bad_axes
}

test "only the first bad line is given" {
  expect parsed("time, days, noleap, 0, 1\n".repeat(3)) fails BadLine {
    number: 2,
    mistake: :repeated_time,
  }
}
