// Each element's depth and name.
fn outline(text: Str) -> Text {
  var reader = Reader(text)
  var found = "1{reader.name()}"
  while reader.next_inside(1) { found += " {reader.depth()}{reader.name()}" }
  found
}

fn all_text(text: Str) -> Text {
  var reader = Reader(text)
  reader.inner_text()
}

const sample = """
  \u{feff} <?xml version="1.0"?><!-- <no/> --><?style a>b?>
  <!DOCTYPE a [<!ENTITY e "]>"><!-- it's > -->]>
  <p:a q:b = '>' c="'"><côte><d/><![CDATA[<no/>]]></côte ><e-1.x />&lt;</p:a>
  """

test "elements are found in order, and a prefix needn't be declared" {
  expect outline(sample + each("", "\n<!-- end --> ")) == "1a 2côte 3d 2e-1.x"
}

test "a document that's cut short anywhere is refused" {
  expect outline(sample.first_bytes(each(0..sample.size))) fails scan.ParseError { .. }
}

test "text is joined across comments and CDATA, and its references are replaced" {
  expect all_text("<a>1<!-- 9 -->&#50;<![CDATA[&lt;]]>&#x1F3C3;&lt;&gt;&amp;&apos;&quot;</a>")
    == "12&lt;\u{1F3C3}<>&'\""
}

test "an attribute is found by its name, and a namespace's declaration isn't one" {
  reader = Reader("<a x:b='1' b='&#50;' xmlns:c='3' x:c='4' xmlns:d='5'/>")
  expect reader.attribute("b") == "2" and reader.attribute("c") == "4"
  expect reader.attribute("d") is none
}

test "a skipped element is left behind whole, and the search ends with its parent" {
  var reader = Reader("<a><b><c><c/></c><d/></b><e/></a>")
  expect reader.next_inside(1) and reader.next_inside(2)
  reader.skip_element()
  expect reader.next_inside(2) and reader.name() == "d"
  expect not reader.next_inside(2)
  expect reader.next_inside(1) and reader.name() == "e"
}

test "a broken tag is refused" {
  tag = each("<b></c>", "<b></bb>", "<x:b></y:b>", "<1/>", "< b/>", "<b/ >", "<!b>", "<b>")
  expect outline("<a>{tag}</a>") fails scan.ParseError { .. }
}

test "a broken attribute is refused" {
  attributes = each("b", "b=1", "b='<'", "b='&'", "b='1\"", "b='1'c='2'", "b='1' b='1'")
  expect outline("<a {attributes}/>") fails scan.ParseError { .. }
}

test "broken text is refused" {
  text =
    each("&", "&amp", "&nbsp;", "&#0;", "&#xD800;", "&#9999999999;", "]]>", "\u{1}", "\u{ffff}")
  expect outline("<a>{text}</a>") fails scan.ParseError { .. }
}

test "only remarks may follow the root" {
  more = each("<a/>", "</a>", "text", "<![CDATA[]]>", "<!-- -- -->", "<?xml version='1.0'?>")
  expect outline("<a/>{more}") fails scan.ParseError { .. }
}

test "a broken declaration is refused, and so is text before the root" {
  start = each("<?xml version=1.0?>", "<?xml version='1.0'>", "<?xml?>", "text")
  expect outline("{start}<a/>") fails scan.ParseError { .. }
}
