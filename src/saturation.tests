import ./helpers { mistake_in }

const header = "p_bar, T_C, vf, hf, hg, sf, sg, note\n"
const at_1_bar = "1, 99.6, 0.001, 417, 2675, 1.3, 7.4, any text\n"
const at_4_bar = "4, 143.6, 0.0011, 605, 2739, 1.8, 6.9,\n"

test "rows in any order are interpolated by the logarithm of pressure" {
  boiling = read("{header}{at_4_bar}{at_1_bar}").at(200.0) else panic("it's between the rows")
  expect boiling.liquid.temperature.is_near(121.6, 1e-9)
  expect boiling.liquid.enthalpy.is_near(511.0, 1e-9)
  expect boiling.vapor.entropy.is_near(7.15, 1e-9)
  expect boiling.liquid_volume.is_near(0.00105, 1e-12)
}

test "nothing is known beyond the first and last rows" {
  known = read("{header}{at_1_bar}{at_4_bar}")
  expect known.at(each(99.9, 400.1)) is none
  expect known.liquid_volume(each(99.5, 143.7)) is none
  expect known.liquid_curve(99.9).is_empty()
}

test "compressed water gains v dp" {
  points = read("{header}{at_1_bar}{at_4_bar}").liquid_curve(400.0)
  expect points.map(point => point.enthalpy.to_fixed(3)) == ["417.300", "605.000"]
}

fn complaint(text: Str) -> Text { mistake_in(() => read(text)) }

test "a damaged table is refused, with its line" {
  expect complaint(header) == "0: the table has no rows"
  expect complaint("p,T_C\n1,2")
    == "0: there should be one column of pressures: p_kPa, p_bar or p_MPa"
  expect complaint("p_bar,T_C\n1,2") == "0: there's no column hf"
  expect complaint("p_bar,T_C\n1,hot") == "2: T_C should be a number, but is 'hot'"
  expect complaint("p_bar,T_C\n1,-1e308") == "2: T_C is below absolute zero"
  expect complaint("p_bar,T_C\n0,1") == "2: the pressure should be above zero"
  expect complaint("p_bar,T_C\n1").starts_with("2: ")
  expect complaint("{header}{at_1_bar}{at_1_bar}") == "3: there's already a row for 100 kPa"
  expect complaint("{header}{at_1_bar}{at_4_bar.replace("605", "405")}")
    == "3: T_C, hf and sf should be above those at 100 kPa"
  expect complaint("{header}{at_1_bar.replace("2675", "267")}")
    == "2: hg and sg shouldn't be below hf and sf"
  expect complaint("{header}{at_1_bar.replace("0.001", "1.043")}")
    == "2: vf should be in m3/kg, which makes it about 0.001"
}
