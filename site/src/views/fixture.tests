// What the page tests start from: a few files, and the browser's storage.
import json
import test_tabs { BrowserTab, open_blank_tab, open_tab }
import ./editor { open_file, paste }
import ./model { Model }

// A small archive whose figures are worked out by hand.
//
// Its four-letter words have these published gaps: EMÅN 1, 2, 1 and 7, ORRE 1 and 2, FIKA, TORG and
// RUNA 8, and SAGA and KUST 10. So the usual gap is 8 for EMÅN and ORRE, which have to rest for 4
// issues, and every other word has to rest for 2. That makes seven repeats:
//
//     EMÅN  in 2 by Olle, in 4 by Siv and in 5 by Maja
//     ORRE  in 4 and in 6, both by Olle after his own use
//     ÅR    in 7 by Maja, as ÅRET
//     ÖL    in 8 by Siv, in the same issue as Olle's
pub const small_archive = """
  issue,setter,puzzle,answer,clue,picture,draft,form_of,meaning
  1,Maja,Picture,Emån,Liten flod,,,,a small river
  2,Olle,Classic,Emån,Å i Småland,,,,
  4,Siv,Picture,Emån,,,,,
  5,Maja,Picture,Emån,liten flod!,,,,
  12,Olle,Classic,Emån,,,,,
  3,Olle,Classic,Orre,Skogsfågel,,,,
  4,Olle,Classic,Orre,Skogsfågel,,,,
  6,Olle,Picture,Orre,,,,,
  1,Siv,Classic,Fika,,,,,
  9,Siv,Classic,Fika,,,,,
  2,Siv,Picture,Saga,,Älg,,,
  12,Siv,Picture,Saga,,Älg,,,
  1,Maja,Picture,Kust,,,,,
  11,Maja,Picture,Kust,,Älg,,,
  2,Maja,Classic,Torg,,,,,
  10,Maja,Classic,Torg,,,,,
  1,Siv,Classic,Runa,,,,,
  9,Siv,Classic,Runa,,,,,
  6,Siv,Mini,År,,,,,
  7,Maja,Mini,Året,,,,År,
  7,Olle,Mini,Ar,,,,,
  8,Olle,Classic,Öl,,,,,
  8,Siv,Mini,Öl,,,,,
  13,Maja,Picture,Emån,Liten flod,,yes,,
  13,Maja,Picture,År,,Älg,yes,,
  13,Siv,Mini,Året,,,yes,,
  14,Olle,Classic,Torg,,,yes,,
  """

pub const ours = """
  issue;setter;puzzle;answer;clue;picture;draft;form_of;Notes
  1;Maja;Mini;EMÅN;Liten flod;;;;page 4
  2;Olle;Classic;ÅR;Tolv månader;;;;
  2;Olle;Classic;ÄLG;;Älg;;;
  ;;;ÅRET;;;;ÅR;
  """

pub const short = """
  issue;setter;puzzle;answer;clue;picture;draft
  1;Maja;Mini;EMÅN;Liten flod;;
  1;Maja;Mini;ÄLG;;Älg;
  """

// This is the file that README.md shows.
pub const little_river = """
  issue,setter,puzzle,answer,clue,draft
  1,Maja,Mini,EMÅN,Liten flod,
  2,Olle,Mini,EMÅN,Å i Småland,
  3,Siv,Mini,EMÅN,Liten flod,
  4,Maja,Mini,EMÅN,Rinner österut,yes
  4,Maja,Mini,EK,Träd,yes
  """

// Stores an archive, which an open page takes as another tab's save. The record is spelled out, so
// that it stays as earlier versions of the page wrote it. The first had only a name and a text.
// Later ones had a `version` too, which is empty until the file is changed.
pub fn save_archive(
  tab: BrowserTab,
  name: Text,
  text: Text,
  version: Text? = none,
  is_heard: Bool = true,
) {
  var fields = `"name":` + json.encode(name) + `,"text":` + json.encode(text)
  if version is some(it) {
    fields += `,"put_away":[],"is_made_up":false,"version":` + json.encode(it) + `,"downloaded":""`
  }

  tab.store(:local, "archive", `{` + fields + `}`, is_heard: is_heard)
}

// Stores the stars of the editor's own archive.
pub fn save_stars(tab: BrowserTab, words: List<Text>) {
  tab.store(:local, "favorites", `{"words":` + json.encode(words) + `}`)
}

// Opens the page with this file already saved.
pub fn open_with(text: Str, name: Str = "unnamed.csv") -> BrowserTab {
  tab = open_blank_tab()
  save_archive(tab, name, text)
  tab.visit("/")
  tab
}

pub fn open_small() -> BrowserTab { open_with(small_archive, name: "small.csv") }

pub fn open_short() -> BrowserTab { open_with(short, name: "short.csv") }

pub fn open_ours() -> BrowserTab {
  tab = open_tab("/")
  open_file(tab, "ours.csv", ours)
  tab.click("Coming issues")
  tab
}

// Issue 3 has four answers. ÅRET's answer and clue come too soon, and so does the clue of OS.
pub fn open_drafted() -> BrowserTab {
  tab = open_ours()
  paste(
    tab,
    3,
    "maja",
    "mini",
    "året;Tolv månader\nEMÅN;Rinner i Småland\n\nALG;;Alg\nOS;Liten flod",
  )
  tab
}

pub fn open_model(slow: Model) -> BrowserTab {
  tab = open_with(slow.csv())
  rests = `"clue_rest":` + "{slow.clue_rest}" + `,"picture_rest":` + "{slow.picture_rest}"
  tab.store(:local, "rules", `{"answer_percent":` + "{slow.answer_percent},{rests}" + "}")
  tab
}
