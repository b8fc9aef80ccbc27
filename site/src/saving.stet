// Reads a study that was saved or sent in a link, which anyone may have edited since.
import codec
import json
import ./study { Study, is_sound }

pub const link_prefix = "study="

// The page's fields can't make a code of over 40,000 bytes. One that's far longer would freeze the
// page, and would do so again at each visit once it was saved.
const max_link_code_size = 64_000

// The views tell rows apart by their ids, and an unused id may be given to a new group.
pub fn has_sound_ids(study: Study) -> Bool {
  claim result == is_sound(study)

  segments = study.segments()
  Set.of(study.groups.map(group => group.id)).size == study.groups.size
    and Set.of(study.blocks.map(block => block.id)).size == study.blocks.size
    and study.blocks.all(block => match block.audience {
      :everyone => true
      :only(chosen) => chosen.all(segment => segments.has(segment))
    })
}

pub fn from_json(text: Str) -> Study? {
  claim if result is some(opened) { is_sound(opened) }

  study = try json.try_decode<Study>(text)
  if has_sound_ids(study) { study } else { none }
}

pub fn to_link_code(study: Study) -> Text { codec.base64_url(json.encode(study)) }

pub fn from_link_code(code: Str) -> Study? {
  claim if result is some(opened) { is_sound(opened) }

  if code.size > max_link_code_size { return none }
  bytes = try codec.from_base64(code)
  from_json(try bytes.utf8())
}

// A link to the page at this address, which opens the study there. Returns none if the study is too
// large for one, as it can be once a link has brought in more than the fields allow.
pub fn to_link(address: Str, study: Study) -> Text? {
  claim (result is none) == (to_link_code(study).size > 64_000)
  claim if is_sound(study) and result is some(link) {
    link.cut('#').1 is some(fragment)
      and fragment.strip_prefix(link_prefix) is some(code)
      and from_link_code(code) == study
  }

  code = to_link_code(study)
  if code.size > max_link_code_size { return none }
  (page, _) = address.cut('#')
  "{page}#{link_prefix}{code}"
}

pub proof fn a_sound_study_reads_back(study: Study) {
  require is_sound(study)
  claim from_json(json.encode(study)) == study
  claim if to_link_code(study).size <= 64_000 { from_link_code(to_link_code(study)) == study }
}
