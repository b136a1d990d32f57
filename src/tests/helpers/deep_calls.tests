// Writes the deeply nested calls that make points very close, very far or very inexact.

// Wraps an expression in one call after another.
pub fn nested(innermost: Str, times: Int, call: fn(Str) -> Text) -> Text {
  var expression: Text = innermost
  for _ in 0..times { expression = call(expression) }
  expression
}

// Halves a point's distance from `toward` again and again. The design needs a `midpoint`.
pub fn halved(point: Str, toward: Str, times: Int) -> Text {
  nested(point, times, inner => "midpoint({toward}, {inner})")
}

// Doubles a point's distance from `away_from` again and again. The design needs `double_procedure`.
pub fn doubled(point: Str, away_from: Str, times: Int) -> Text {
  nested(point, times, inner => "double({away_from}, {inner})")
}

pub const double_procedure =
  `procedure double(P, Q) { return cross(line(P, Q), circle(Q, P), other_than(P)) }`

// Begins a design whose points P, Q and F are all on the diagonal AC. P is the tile's center O, and
// each detour makes its rounding error four times as large. Q is close to it, and F is far away.
pub fn on_diagonal(detours: Int, halvings: Int, doublings: Int) -> Text {
  """
    tile square A, B, C, D
    {double_procedure}
    procedure detour(P, B, K) \{ return double(K, double(B, P)) }
    O = midpoint(A, C)
    K = double(O, D)
    P = {nested("O", detours, inner => "detour({inner}, B, K)")}
    Q = {halved("C", "O", halvings)}
    F = {doubled("C", "O", doublings)}

    """
}
