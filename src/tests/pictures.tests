// What --svg prints.
import server/scenarios { CommandResult }
import ../main { girih, tent }

test "a picture shows the tile, the guides and the pattern, right side up" with scenarios {
  picture = girih("design -s 150 --svg", tent).stdout
  expect picture.contains(`viewBox="-41.673 -191.673 233.345 233.345"`)
  expect picture.contains(`points="0.000 0.000 150.000 0.000 150.000 -150.000 0.000 -150.000"`)
  expect picture.contains(`<circle cx="150.000" cy="0.000" r="150.000"/>`)
  expect picture.contains(`<path d="M 0.000 0.000 L 75.000 -129.904"/>`)
  expect picture.count("<path") == 4 and picture.count("<circle") == 2
}

test "a glazed picture fills each region, and borders the painted lines" with scenarios {
  picture = girih("design -s 150 --svg", "{tent}\nglaze white at C").stdout
  expect picture.contains(
    `<path d="M 150.000 0.000 L 150.000 -150.000 L 63.397 -150.000 Z" fill="#f4f7fa"/>`
  )
  expect picture.contains(
    `<path d="M 0.000 0.000 L 150.000 0.000 L 75.000 -129.904 Z" fill="#c08a6c"/>`
  )
  expect picture.count(" Z\" fill=") == 3
  expect picture.count(`<path d="M 0.000 0.000 L 75.000 -129.904"/>`) == 2
}

test "a plain picture has the tile, then the guides, then the pattern" with scenarios {
  design = """
    tile square A, B, C, D
    mark B, cross(circle(A, B), line(A, C), nearest(C))
    """
  stdout = """
    <svg xmlns="http://www.w3.org/2000/svg" viewBox="-27.782 -127.782 155.563 155.563">
    <polygon points="0.000 0.000 100.000 0.000 100.000 -100.000 0.000 -100.000" fill="#12408c"/>
    <g fill="none" stroke="#3b93b8" opacity="0.4" stroke-width="0.156">
    <circle cx="0.000" cy="0.000" r="100.000"/>
    <path d="M -60.000 60.000 L 160.000 -160.000"/>
    </g>
    <g fill="none" stroke="#fdf6e3" stroke-width="1.245" stroke-linecap="round">
    <path d="M 100.000 0.000 L 70.711 -70.711"/>
    </g>
    </svg>

    """
  expect girih("design --size 100 --svg", design) == CommandResult { stdout }
}

test "a glazed picture has its fills under the guides, and its borders over them" with scenarios {
  design = """
    tile square A, B, C, D
    X = cross(circle(A, B), line(A, C), nearest(C))
    O = cross(line(A, C), line(B, D))
    Y = cross(circle(B, A), line(B, D), nearest(D))
    mark O, X, Y, O
    glaze green at A
    """
  stdout = """
    <svg xmlns="http://www.w3.org/2000/svg" viewBox="-27.782 -127.782 155.563 155.563">
    <polygon points="0.000 0.000 100.000 0.000 100.000 -100.000 0.000 -100.000" fill="#12408c"/>
    <g fill-rule="evenodd">
    <path d="M 0.000 0.000 L 100.000 0.000 L 100.000 -100.000 L 0.000 -100.000 Z M 50.000 -50.000 L 70.711 -70.711 L 29.289 -70.711 Z" fill="#2f8046"/>
    <path d="M 50.000 -50.000 L 70.711 -70.711 L 29.289 -70.711 Z" fill="#c08a6c"/>
    </g>
    <g fill="none" stroke="#3b93b8" opacity="0.4" stroke-width="0.156">
    <circle cx="0.000" cy="0.000" r="100.000"/>
    <path d="M -60.000 60.000 L 160.000 -160.000"/>
    <path d="M 160.000 60.000 L -60.000 -160.000"/>
    <circle cx="100.000" cy="0.000" r="100.000"/>
    </g>
    <g fill="none" stroke="#2b1a10" stroke-width="1.400" stroke-linecap="round">
    <path d="M 50.000 -50.000 L 70.711 -70.711"/>
    <path d="M 70.711 -70.711 L 29.289 -70.711"/>
    <path d="M 29.289 -70.711 L 50.000 -50.000"/>
    </g>
    <g fill="none" stroke="#fdf6e3" stroke-width="0.700" stroke-linecap="round">
    <path d="M 50.000 -50.000 L 70.711 -70.711"/>
    <path d="M 70.711 -70.711 L 29.289 -70.711"/>
    <path d="M 29.289 -70.711 L 50.000 -50.000"/>
    </g>
    </svg>

    """
  expect girih("design --size 100 --svg --keep-compass", design) == CommandResult { stdout }
}
