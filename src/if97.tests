// The industrial formulation for water and steam, IAPWS-IF97 (regions 1, 2 and 4). The example
// tables were computed from it, and tests use it as the truth that interpolation should come close
// to.
import ./curve { Point }

const gas_constant = 0.461526
const freezing = 273.15

// Each term (i, j, n) stands for n x^i y^j.
type Term = (Int, Int, F64)

const liquid_terms: List<Term> = [
  (0, -2, 0.14632971213167),
  (0, -1, -0.84548187169114),
  (0, 0, -3.756360367204),
  (0, 1, 3.3855169168385),
  (0, 2, -0.95791963387872),
  (0, 3, 0.15772038513228),
  (0, 4, -0.016616417199501),
  (0, 5, 0.00081214629983568),
  (1, -9, 0.00028319080123804),
  (1, -7, -0.00060706301565874),
  (1, -1, -0.018990068218419),
  (1, 0, -0.032529748770505),
  (1, 1, -0.021841717175414),
  (1, 3, -5.283835796993e-5),
  (2, -3, -0.00047184321073267),
  (2, 0, -0.00030001780793026),
  (2, 1, 4.7661393906987e-5),
  (2, 3, -4.4141845330846e-6),
  (2, 17, -7.2694996297594e-16),
  (3, -4, -3.1679644845054e-5),
  (3, 0, -2.8270797985312e-6),
  (3, 6, -8.5205128120103e-10),
  (4, -5, -2.2425281908e-6),
  (4, -2, -6.5171222895601e-7),
  (4, 10, -1.4341729937924e-13),
  (5, -8, -4.0516996860117e-7),
  (8, -11, -1.2734301741641e-9),
  (8, -6, -1.7424871230634e-10),
  (21, -29, -6.8762131295531e-19),
  (23, -31, 1.4478307828521e-20),
  (29, -38, 2.6335781662795e-23),
  (30, -39, -1.1947622640071e-23),
  (31, -40, 1.8228094581404e-24),
  (32, -41, -9.3537087292458e-26),
]

const ideal_vapor_terms: List<Term> = [
  (0, 0, -9.6927686500217),
  (0, 1, 10.086655968018),
  (0, -5, -0.005608791128302),
  (0, -4, 0.071452738081455),
  (0, -3, -0.40710498223928),
  (0, -2, 1.4240819171444),
  (0, -1, -4.383951131945),
  (0, 2, -0.28408632460772),
  (0, 3, 0.021268463753307),
]

const residual_vapor_terms: List<Term> = [
  (1, 0, -0.0017731742473213),
  (1, 1, -0.017834862292358),
  (1, 2, -0.045996013696365),
  (1, 3, -0.057581259083432),
  (1, 6, -0.05032527872793),
  (2, 1, -3.3032641670203e-5),
  (2, 2, -0.00018948987516315),
  (2, 4, -0.0039392777243355),
  (2, 7, -0.043797295650573),
  (2, 36, -2.6674547914087e-5),
  (3, 0, 2.0481737692309e-8),
  (3, 1, 4.3870667284435e-7),
  (3, 3, -3.227767723857e-5),
  (3, 6, -0.0015033924542148),
  (3, 35, -0.040668253562649),
  (4, 1, -7.8847309559367e-10),
  (4, 2, 1.2790717852285e-8),
  (4, 3, 4.8225372718507e-7),
  (5, 7, 2.2922076337661e-6),
  (6, 3, -1.6714766451061e-11),
  (6, 16, -0.0021171472321355),
  (6, 35, -23.895741934104),
  (7, 0, -5.905956432427e-18),
  (7, 11, -1.2621808899101e-6),
  (7, 25, -0.038946842435739),
  (8, 8, 1.1256211360459e-11),
  (8, 36, -8.2311340897998),
  (9, 13, 1.9809712802088e-8),
  (10, 4, 1.0406965210174e-19),
  (10, 10, -1.0234747095929e-13),
  (10, 14, -1.0018179379511e-9),
  (16, 29, -8.0882908646985e-11),
  (16, 50, 0.10693031879409),
  (18, 57, -0.33662250574171),
  (20, 20, 8.9185845355421e-25),
  (20, 35, 3.0629316876232e-13),
  (20, 48, -4.2002467698208e-6),
  (21, 21, -5.9056029685639e-26),
  (22, 53, 3.7826947613457e-6),
  (23, 39, -1.2768608934681e-15),
  (24, 26, 7.3087610595061e-29),
  (24, 40, 5.5414715350778e-17),
  (24, 58, -9.436970724121e-7),
]

fn series(terms: [Term], x: F64, y: F64) -> F64 {
  terms.sum(((i, j, n)) => n * x.powi(i) * y.powi(j))
}

fn slope_in_x(terms: [Term], x: F64, y: F64) -> F64 {
  terms.sum(((i, j, n)) => n * F64(i) * x.powi(i - 1) * y.powi(j))
}

fn slope_in_y(terms: [Term], x: F64, y: F64) -> F64 {
  terms.sum(((i, j, n)) => n * F64(j) * x.powi(i) * y.powi(j - 1))
}

fn from_gibbs(temperature: F64, tau: F64, gibbs: F64, slope: F64) -> Point {
  enthalpy = gas_constant * (temperature + freezing) * tau * slope
  Point { temperature, enthalpy, entropy: gas_constant * (tau * slope - gibbs) }
}

pub fn liquid(pressure: F64, temperature: F64) -> Point {
  tau = 1386.0 / (temperature + freezing)
  (x, y) = (7.1 - pressure / 16530.0, tau - 1.222)
  from_gibbs(temperature, tau, series(liquid_terms, x, y), slope_in_y(liquid_terms, x, y))
}

pub fn liquid_volume(pressure: F64, temperature: F64) -> F64 {
  kelvin = temperature + freezing
  slope = slope_in_x(liquid_terms, 7.1 - pressure / 16530.0, 1386.0 / kelvin - 1.222)
  -gas_constant * kelvin * slope / 16530.0
}

pub fn vapor(pressure: F64, temperature: F64) -> Point {
  (x, tau) = (pressure / 1000.0, 540.0 / (temperature + freezing))
  gibbs = x.ln() + series(ideal_vapor_terms, x, tau) + series(residual_vapor_terms, x, tau - 0.5)
  slope = slope_in_y(ideal_vapor_terms, x, tau) + slope_in_y(residual_vapor_terms, x, tau - 0.5)
  from_gibbs(temperature, tau, gibbs, slope)
}

pub fn boiling_point(pressure: F64) -> F64 {
  beta = (pressure / 1000.0).pow(0.25)
  e = beta * beta - 17.073846940092 * beta + 14.91510861353
  f = 1167.0521452767 * beta * beta + 12020.82470247 * beta - 4823.2657361591
  g = -724213.16703206 * beta * beta - 3232555.0322333 * beta + 405113.40542057
  d = 2.0 * g / (-f - (f * f - 4.0 * e * g).sqrt())
  sum = 650.17534844798 + d
  (sum - (sum * sum - 4.0 * (650.17534844798 * d - 0.23855557567849)).sqrt()) / 2.0 - freezing
}

test "the formulas give the standard's own check values" {
  expect liquid(3000.0, 500.0 - freezing).enthalpy.is_near(975.542239, 1e-6)
  expect liquid(3000.0, 500.0 - freezing).entropy.is_near(2.58041912, 1e-8)
  expect liquid_volume(3000.0, 500.0 - freezing).is_near(0.001202418, 1e-11)
  expect vapor(3.5, 300.0 - freezing).enthalpy.is_near(2549.91145, 1e-5)
  expect vapor(30_000.0, 700.0 - freezing).enthalpy.is_near(2631.49474, 1e-5)
  expect vapor(30_000.0, 700.0 - freezing).entropy.is_near(5.17540298, 1e-8)
  expect (boiling_point(10_000.0) + freezing).is_near(584.149488, 1e-6)
}
