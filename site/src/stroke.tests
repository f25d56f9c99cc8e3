import ./geometry
import ./helpers { deal }

// A page test can hold down only the main button, so the others are tried here.
fn drags(press: PointerEvent) -> Bool {
  Stroke.begin(deal(1, 2), false, press, geometry.middle) is not none
}

test "a drag begins with the main button or a pen's tip, and with nothing else" {
  expect drags(PointerEvent { button: 0 }) and drags(PointerEvent { button: 0, pen: true })
  expect not drags(PointerEvent { button: 0, touch: true })

  // These are the middle, right, back and forward buttons, and a pen's eraser.
  for button in 1..=5 {
    expect not drags(PointerEvent { button }) and not drags(PointerEvent { button, pen: true })
  }
}
