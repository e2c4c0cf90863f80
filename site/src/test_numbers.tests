// Numbers that other tests generate or read.
import shading { Vec2, vec2 }

// Generated numbers lean toward small ones, which would keep every wait short and every press in
// one corner. An odd stride scatters those from 0 to 255, and still leaves none of that range out.
pub fn scatter(byte: u8, stride: u8 = 101) -> u8 {
  require stride % 2 == 1

  byte *% stride
}

// The strides differ so that two equal numbers, which are common, don't always give the diagonal.
pub fn scatter_place(x: u8, y: u8) -> Vec2 {
  vec2(F32(scatter(x, stride: 37)), F32(scatter(y, stride: 59)))
}

// Each cloth has its own threads, so its milligrams are only known to within 2%.
pub fn expect_about(milligrams: Int, wanted: Int) {
  expect (milligrams - wanted).abs() * 50 <= wanted
}
