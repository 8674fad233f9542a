// Links, as someone might write them who had read links.stet and spelling.stet. They call none of
// the page's code, so that a slip there can't change them too.
import codec

fn with_check(body: Str) -> Text {
  var check = 0
  for byte in body.bytes { check = (check * 3 + Int(byte)) % 997 }
  "{body}.{check}"
}

pub fn route_link(slug: Str, letters: Str) -> Text { "/#route-{with_check("{slug}-{letters}")}" }

pub fn home_link(layout: Str, name: Str = "") -> Text {
  "/#home-{with_check("{layout}-{codec.base64_url(name)}")}"
}

// Little Echo, with B1–B2 closed.
pub const detour = "4x3.B2.D2sC2w.312232301144"
