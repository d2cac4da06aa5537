import ./helpers { mistake_in }
import ./samples { TableFiles }
import ./saturation
import ./superheated

const saturation_rows = """
  p_kPa,T_C,vf,hf,hg,sf,sg
  100,100,0.001,400,2680,1.3,7.4
  200,120,0.001,500,2710,1.5,7.1
  400,144,0.001,600,2730,1.8,6.9
  """

// The isobar at 1600 kPa is beyond the saturation table, as a supercritical one would be.
const superheated_rows = """
  p_MPa,T_C,h,s
  0.1,Sat.,2680,7.4
  0.1,200,2880,7.8
  0.1,300,3080,8.2
  0.1,400,3280,8.5
  0.4,143.6,2729,6.9
  0.4,300,3060,7.6
  0.4,200,2860,7.2
  1.6,250,2920,6.7
  1.6,300,3040,6.9
  """

fn tables_with(rows: Str) -> Tables {
  TableFiles { saturated: saturation_rows, superheated: rows }.read()
}

fn describe(pressure: F64, property: Property, value: F64) -> Text {
  state = tables_with(superheated_rows).state(pressure, property, value) else return "outside"
  numbers = Property.all.map(shown => state.point.get(shown).to_fixed(2))
  "{numbers.join(" ")} wetness {state.wetness().to_fixed(2)}"
}

test describe {
  100.0, :enthalpy, 2110.0    => "100.00 2110.00 5.88 wetness 0.25"
  200.0, :temperature, 120.0  => "120.00 500.00 1.50 wetness 1.00"
  400.0, :temperature, 110.0  => "110.00 450.25 1.40 wetness 1.00"
  1600.0, :temperature, 100.0 => "100.00 401.50 1.30 wetness 1.00"
  100.0, :temperature, 400.0  => "400.00 3280.00 8.50 wetness 0.00"
  400.0, :entropy, 7.4        => "250.00 2960.00 7.40 wetness 0.00"
  200.0, :temperature, 300.0  => "300.00 3070.00 7.90 wetness 0.00"
  800.0, :temperature, 250.0  => "250.00 2940.00 7.05 wetness 0.00"
}

test "there's no gap between wet and superheated steam, even between isobars" {
  expect describe(200.0, :enthalpy, each(2709.999, 2710.001)) == "120.00 2710.00 7.10 wetness 0.00"
}

test "a state is outside unless the isobars on both sides reach it" {
  (pressure, temperature) = each(
    (100.0, 400.1),
    (101.0, 300.1),
    (800.0, 249.9),
    (800.0, 144.1),
    (99.0, 200.0),
    (1601.0, 300.0),
    (400.0, 99.9),
  )
  expect describe(pressure, :temperature, temperature) == "outside"
}

fn complaint(rows: Str) -> Text { mistake_in(() => tables_with("p_kPa,T_C,h,s\n{rows}")) }

test complaint {
  "100,50,200,0.7"                        => "2: this row is below the boiling point, so it isn't superheated"
  "100,200,2880,7.8\n100,300,2080,8.2"    => "3: T_C, h and s should be above those at 200.0 C"
  "100,200,2880,7.8\n100,200,2881,7.9"    => "3: T_C, h and s should be above those at 200.0 C"
  "100,200.04,2880,7.8\n100,300,2080,8.2" => "3: T_C, h and s should be above those at 200.04 C"
  "150,200,2080,7.8"                      => "2: T_C, h and s should be above those at 111.7 C"
  "100,sat,2680,7.4"                      => "2: there's no superheated row for 100 kPa"
  "900,sat,2770,6.6"                      => "2: there's no superheated row for 900 kPa"
}

test "the hottest row's temperature is inside the tables at every pressure between the isobars" {
  for step in 0..=300 {
    expect describe(100.0 + F64(step), :temperature, 300.0) != "outside"
  }

  expect samples.tables.state(20_200.0, :temperature, 700.0) is not none
}

// These rows are a textbook's. At 25 MPa and 375 C, water is as dense as a liquid.
test "a blend of two isobars that would be wetter than dry steam is outside the tables" {
  saturated = saturation.read("""
    p_MPa,T_C,vf,hf,hg,sf,sg
    15,342.16,0.001657,1610.3,2610.8,3.6848,5.3108
    20,365.75,0.002038,1826.6,2412.1,4.0146,4.9310
    """)
  rows = """
    p_MPa,T_C,h,s
    15,400,2975.7,5.8819
    15,500,3310.8,6.3480
    25,375,1849.4,4.0345
    25,500,3165.9,5.9643
    """
  tables = Tables { saturation: saturated, superheated: superheated.read(rows, saturated) }
  expect tables.state(20_000.0, :temperature, 376.0) is none
  expect tables.state(20_000.0, :temperature, 500.0)?.phase == :superheated
}

test "so is one that would lose enthalpy as it's heated" {
  saturated = samples.tables.saturation
  rows = """
    p_MPa,T_C,h,s
    2,300,3024.3,6.7685
    2,350,3137.6,6.9582
    16,360,2715.6,5.4616
    """
  tables = Tables { saturation: saturated, superheated: superheated.read(rows, saturated) }
  expect tables.state(10_000.0, :temperature, each(315.0, 330.0, 350.0)) is none
  expect tables.state(3000.0, :temperature, 330.0)?.phase == :superheated
}

test "but from the first temperature at which both have rows, their blend is still inside" {
  saturated = samples.tables.saturation
  rows = """
    p_MPa,T_C,h,s
    2,300,3024.3,6.7685
    2,400,3248.2,7.1290
    16,350,2617.0,5.3045
    16,400,2947.5,5.8177
    """
  tables = Tables { saturation: saturated, superheated: superheated.read(rows, saturated) }
  expect tables.state(11_000.0, :temperature, each(325.0, 349.9)) is none
  expect tables.state(11_000.0, :temperature, 350.0) is some(state)
    and state.point.enthalpy.is_near(2710.6, 0.05)
}
