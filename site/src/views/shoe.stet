// Each style of shoe, drawn from the side.
import ../rules/catalog { Style }
import ../rules/shoes { Side }

table upper(style: Style) -> Literal {
  :sandal     => "M6 22V8h15l-1 4H10v10zM13 12h4l7 10h-5zM27 22c0-11 11-11 15 0h-5c-2-5-5-5-5 0z"
  :espadrille => "M4 21v-9c7 3 13 3 19-2 8 4 20 3 21 11z"
  :sneaker    => "M4 22V9c3 2 7 2 10-3l4-1 10 8c6 2 15 2 16 9z"
  :runner     => "M5 21 4 7c4 3 8 3 11-3h3l9 8c7 2 15 3 18 7z"
  :loafer     => "M4 22c-1-3-1-7 0-10 6 2 12 2 17-4 7 6 22 6 23 14z"
  :boot       => "M8 22V1h15v9c2 5 19 3 20 12z"
}

table sole(style: Style) -> Literal {
  :sandal     => "M3 22h42v3H3z"
  :espadrille => "M3 21h42v5H3z"
  :sneaker    => "M3 22h42v2l-2 2H5l-2-2z"
  :runner     => "m3 20 42-1c0 4-5 7-11 7H5c-3 0-3-3-2-6z"
  :loafer     => "M4 22h41v2H18l-3-1v4H4z"
  :boot       => "M7 22h37v3H22l-4-1v4H7z"
}

table stitching(style: Style) -> Literal {
  :sandal     => "M8 10h1"
  :espadrille => "m23 12-4 7"
  :sneaker    => "m17 11 2-2m2 5 2-2m2 5 2-2"
  :runner     => "m13 18 5-7m1 7 3-4"
  :loafer     => "m24 13-3 5"
  :boot       => "M18 5h3m-3 4h3m-2 4h3"
}

// A left shoe points left.
pub view ShoePicture(style: Style, side: Side = :right) {
  <svg
    class="shoe style-{style.name}"
    class.left={side == :left}
    viewBox="0 0 48 29"
    aria-hidden="true"
  >
    <path class="upper" d={upper(style)}/>
    <path class="sole" d={sole(style)}/>
    <path class="stitching" d={stitching(style)}/>
  </svg>
}
