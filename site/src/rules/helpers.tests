import ./links { Dimension, FaceId, Limits, Link, Span }
import ./length { Length }

pub fn span(left: FaceId, right: FaceId) -> Span { Span { left, right } }
pub fn touch(left: FaceId, right: FaceId) -> Link { Link { span: span(left, right), tie: :touch } }

pub fn sized(
  left: FaceId,
  right: FaceId,
  size: Length = 1_000,
  over: Length = 0,
  under: Length = 0,
) -> Link {
  dimension = Dimension { number: left, name: "", limits: Limits { size, over, under } }
  Link { span: span(left, right), tie: :dimension(dimension) }
}
