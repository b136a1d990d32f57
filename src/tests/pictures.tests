// What --svg prints.
import server/scenarios
import ../main { girih, tent }

test "a picture shows the tile, the guides and the pattern, right side up" with scenarios {
  picture = girih("design -s 150 --svg", tent).stdout
  expect picture.contains(`viewBox="-41.673 -191.673 233.345 233.345"`)
  expect picture.contains(`points="0.000 0.000 150.000 0.000 150.000 -150.000 0.000 -150.000"`)
  expect picture.contains(`<circle cx="150.000" cy="0.000" r="150.000"/>`)
  expect picture.contains(`<path d="M 0.000 0.000 L 75.000 -129.904"/>`)
  expect picture.count("<path") == 4 and picture.count("<circle") == 2
}

test "a glazed picture fills each region, and borders the painted lines" with scenarios {
  picture = girih("design -s 150 --svg", "{tent}\nglaze white at C").stdout
  expect picture.contains(
    `<path d="M 150.000 0.000 L 150.000 -150.000 L 63.397 -150.000 Z" fill="#f4f7fa"/>`
  )
  expect picture.contains(
    `<path d="M 0.000 0.000 L 150.000 0.000 L 75.000 -129.904 Z" fill="#c08a6c"/>`
  )
  expect picture.count(" Z\" fill=") == 3
  expect picture.count(`<path d="M 0.000 0.000 L 75.000 -129.904"/>`) == 2
}
