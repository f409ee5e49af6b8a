// The furniture, as seen from above.
import ../rules/furniture { Piece, Placed }
import ./grid

// Each piece is drawn lying across the room, around its middle.
table outline(piece: Piece) -> Str {
  :piano => "M-84 86V-42Q-84-87-38-87Q4-87 12-46Q18-16 52-12Q86-8 85 28V86z"
  :sofa  => "M-124-38H124Q140-38 140-22V28Q140 39 128 39H-128Q-140 39-140 28V-22Q-140-38-124-38z"
  :trunk => "M-80-36H80L87-29V29L80 36H-80L-87 29V-29z"
}

table details(piece: Piece) -> Str {
  :piano => "M-84 56H85M-67 56v30M-50 56v30M-33 56v30M-16 56v30M1 56v30M18 56v30M35 56v30M52 56v30M69 56v30M-69 57v16h4v-16M-52 57v16h4v-16M-18 57v16h4v-16M-1 57v16h4v-16M16 57v16h4v-16M50 57v16h4v-16M67 57v16h4v-16"
  :sofa  => "M-116 39V-17H116V39M-39-17V39M39-17V39M-116-17l-17-15M116-17l17-15M-78 11h.1M78 11h.1"
  :trunk => "M-62-36V36M-50-36V36M50-36V36M62-36V36M-8 36V26H8V36"
}

pub view Furnishing(placed: Placed, is_penciled: Bool = false) {
  x = placed.corner.column * grid.size + placed.width() * grid.size / 2
  y = placed.corner.row * grid.size + placed.height() * grid.size / 2

  (length, depth) = (placed.piece.length * grid.size - 8, placed.piece.depth * grid.size - 8)

  <g
    class={if is_penciled { "penciled" } else { "solid" }}
    data-piece={placed.piece.name}
    transform="translate({x} {y}) rotate({if placed.is_turned { -90 } else { 0 }})"
  >
    <rect class="extent" x={-length / 2} y={-depth / 2} width={length} height={depth} rx="8"/>
    <path class="outline" d={outline(placed.piece)}/>
    if is_penciled {
      <path class="first-try" d={outline(placed.piece)} transform="rotate(1.5) translate(2 -2)"/>
    }
    <path d={details(placed.piece)}/>
    <text y={if placed.piece == :trunk { 6 } else { 20 }}>
      {placed.piece.name}
    </text>
  </g>
}
