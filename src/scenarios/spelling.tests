// Which spellings a term finds, in text with spaces and without.
import server/scenarios
import ../catalogue_file { Line, file_of, file_of_titles }
import ../client { combine, search_request, term }
import ../main { ask, hits, records_found, titles_found, with_session }

test "a word is found whatever its case and accents, and however it's encoded" with scenarios {
  (title, typed) = each(
    ("カ\u{3099}ラス", "ガラス"),
    ("청자", "\u{110e}\u{1165}\u{11bc}\u{110c}\u{1161}"),
    ("葛\u{e0100}飾", "葛飾"),
    ("T\u{fe20}S\u{fe21}arskoe Selo", "tsarskoe"),
    ("ⲀⲠⲀ ⲘⲎⲚⲀ", "ⲁⲡⲁ"),
  )
  with_session(file_of_titles([title]), () => { expect hits("a", term(typed)) == 1 })
}

test "a fraction or a Roman numeral counts in a search" with scenarios {
  with_session(file_of_titles(["½ crown", "¼ crown", "Crown", "Henry Ⅶ", "Henry Ⅷ"]), () => {
    expect hits("a", term("½ crown")) == 1
    expect hits("a", combine(2, term("crown"), term("¼ crown"))) == 2
    expect hits("a", term("Henry Ⅷ")) == 1
  })
}

test "the signs for ayn and hamza count as apostrophes" with scenarios {
  with_session(file_of_titles(["Shah ʿAbbas", "Shah Abbas", "Qurʾān leaf", "Qur'an stand"]), () => {
    for name in ["abbas", "'Abbas", "ʿAbbas"] {
      expect titles_found(term(name)) == ["Shah Abbas", "Shah ʿAbbas"]
    }

    for name in ["Qur'an", "Qurʾan"] {
      expect titles_found(term(name)) == ["Qur'an stand", "Qurʾān leaf"]
    }

    expect titles_found(term("quran")) == []
    expect ask("a", search_request("s", term("ʿ"))).refusal() == 125
  })
}

test "a kana is the same at either width, and keeps its mark across a space" with scenarios {
  spaced = "カ \u{3099}ラス"
  titles: List<Text> = [
    "ガラス",
    "ｶﾞﾗｽ",
    spaced,
    "カラス",
    "ｶﾗｽ",
    "がらす",
    "ハ \u{309a}ン",
    "ﾋﾞｰｽﾞ",
  ]
  with_session(file_of_titles(titles), () => {
    for glass in ["ガラス", "ｶﾞﾗｽ", spaced] {
      expect titles_found(term(glass)) == [spaced, "ガラス", "ｶﾞﾗｽ"]
    }

    for crow in ["カラス", "ｶﾗｽ"] { expect titles_found(term(crow)) == ["カラス", "ｶﾗｽ"] }
    expect titles_found(term("パン")) == ["ハ \u{309a}ン"]
    expect titles_found(term("ハン")) == []
    expect records_found(term("ビーズ")) == ["Title: ﾋﾞｰｽﾞ\n"]
  })
}

test "a voicing mark that makes no letter is an accent, and other signs separate" with scenarios {
  titles: List<Text> = ["セ\u{309a}", "ｾﾟ", "カ\u{309b}ラス", "北\u{200d}斎", "½ crown"]
  with_session(file_of_titles(titles), () => {
    expect titles_found(term("セ")) == ["セ\u{309a}", "ｾﾟ"]
    expect titles_found(term("北 斎")) == ["北\u{200d}斎"]
    for word in ["ガラス", "カラス", "北斎", "1/2"] { expect titles_found(term(word)) == [] }
  })
}

test "Hebrew, Arabic and Hindi are matched by whole words" with scenarios {
  (title, word, inside) =
    each(("קערה גדולה", "קערה", "ערה"), ("وعاء كبير", "كبير", "كب"), ("बुद्ध मूर्ति", "मूर्ति", "मूर्"))
  with_session(file_of_titles([title]), () => {
    expect hits("a", term(word)) == 1
    expect hits("a", term(inside)) == 0
    expect hits("a", term(title.replace(" ", ""))) == 0
  })
}

const wave = "神奈川沖浪裏"
const fuji = "凱風快晴"
const vase = "青花瓶"
const bowl_and_vase = "青花碗与花瓶"
const buddha = "พระพุทธรูปปางสมาธิ"
const celadon = "고려청자매병"
const imari = "伊万里bowl第112号"

const unspaced_objects = file_of([
  Line { title: wave, maker: "葛飾北斎", date: "1831年" },
  Line { title: fuji, maker: "葛飾 北斎", date: "1831" },
  Line { title: vase, location: "三号库房" },
  Line {
    title: bowl_and_vase,
    materials: "瓷、釉",
    location: "二号展厅",
    location_is_public: true,
  },
  Line { title: buddha },
  Line { title: celadon },
  Line { title: imari },
])

test "a name is found with or without its space, and a year beside its unit" with scenarios {
  with_session(unspaced_objects, () => {
    for name in ["北斎", "葛飾北斎", "北斎 葛飾"] {
      expect titles_found(term(name, [(1, 1003)])) == [fuji, wave]
    }

    expect titles_found(term("1831", [(1, 30)])) == [fuji, wave]
    expect titles_found(term("斎北")) == []
    expect titles_found(term("北斎", [(1, 4)])) == []
  })
}

test "a word's characters have to stand together, in one field" with scenarios {
  with_session(unspaced_objects, () => {
    expect titles_found(term("青花")) == [vase, bowl_and_vase]
    expect titles_found(term("碗")) == [bowl_and_vase]
    expect titles_found(combine(2, term("青花"), term("碗"))) == [vase]
    expect titles_found(term("青花瓶")) == [vase]
    expect titles_found(term("青花瓶", [(4, 1)])) == [vase]
    expect titles_found(term("瓷 釉")) == [bowl_and_vase]
    expect titles_found(term("瓷釉")) == []
    expect titles_found(term("浪裏葛飾")) == []
  })
}

test "only a truncated word may end before a letter's mark, or inside a number" with scenarios {
  with_session(unspaced_objects, () => {
    for word in ["พระพุทธรูป", "สมาธิ"] { expect titles_found(term(word)) == [buddha] }
    expect titles_found(term("สมาธ")) == []
    expect titles_found(term("สมาธ", [(5, 1)])) == [buddha]
    expect titles_found(term("청자")) == [celadon]
    for word in ["bowl", "112", "112号"] { expect titles_found(term(word)) == [imari] }
    for word in ["bow", "12号", "第1"] { expect titles_found(term(word)) == [] }
    expect titles_found(term("第1", [(5, 1)])) == [imari]
  })
}

test "a space between a letter and its mark doesn't count, and still ends a word" with scenarios {
  with_session(file_of_titles(["สมาธ \u{0e34} ปาง"]), () => {
    for word in ["สมาธิ", "สมาธิปาง", "สมาธ"] { expect hits("a", term(word)) == 1 }
    expect hits("a", term("สมาธปาง")) == 0
  })
}

test "no character of a confidential location is found" with scenarios {
  with_session(unspaced_objects, () => {
    expect titles_found(term("展厅")) == [bowl_and_vase]
    expect titles_found(term("号")) == [imari, bowl_and_vase]
    for word in ["库房", "三", "库", "房", "三号", "号库", "三号库房"] {
      expect titles_found(term(word)) == [] and titles_found(term(word, [(5, 1)])) == []
    }
  })
}
