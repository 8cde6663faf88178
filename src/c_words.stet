// C's words and the compilers' spellings of them, for the readers of records, lists and sources.
// The qualifiers are in qualifiers.stet, and the built-in types' names are in scope.stet.
import ./qualifiers

pub fn is_measure(word: Str) -> Bool { word is "sizeof" | "_Alignof" | "__alignof__" }

pub fn is_typeof(word: Str) -> Bool { word is "typeof" | "__typeof" | "__typeof__" }

pub fn is_asm(word: Str) -> Bool { word is "asm" | "__asm" | "__asm__" }

pub fn is_tag_keyword(word: Str) -> Bool { word is "struct" | "union" | "enum" }

// Each of these makes the type beside it into another, which has no layout here.
pub fn is_type_modifier(word: Str) -> Bool { word is "_Atomic" | "_Complex" }

// The words that a source's declaration can't have as a name or a type. `sizeof` is the one measure
// here, since `sizeof x` would look like a declaration, and `_Alignof(T)` doesn't.
pub fn is_keyword(word: Str) -> Bool {
  word is "if" | "else" | "while" | "do" | "for" | "switch" | "case" | "default" | "return" | "goto"
      | "break" | "continue" | "sizeof"
    or is_asm(word)
}

// The words of a declaration that say nothing about its type.
pub fn is_storage(word: Str) -> Bool {
  word is "typedef" | "register" | "auto" or is_outer_storage(word)
}

// Those that a variable or a function can have outside any block.
fn is_outer_storage(word: Str) -> Bool {
  word is "static" | "extern" | "inline" | "__inline" | "__inline__" | "_Noreturn" | "_Thread_local"
    | "__thread"
}

// Whether a declaration among the records can be skipped by its first word. Any other word has to
// be a known type, since it could be a macro that changes a layout. That's why this has only the
// spellings of typeof and asm that headers use, where a source's reader has them all.
pub fn starts_variable_or_function(word: Str) -> Bool {
  is_outer_storage(word)
    or is_type_modifier(word)
    or word is "_Alignas" | "_Static_assert" | "typeof" | "__typeof__" | "__asm__"
}

// What a source's declaration can have, with brackets after it, beside its type or its name. The
// records can only have __attribute__, since theirs have to be understood.
pub fn is_attribute(word: Str) -> Bool {
  word is "__attribute__" | "__attribute" | "__declspec" | "_Alignas" or is_asm(word)
}

// Whether a type in a source, such as a cast's, surely starts with this word.
pub fn is_type_keyword(word: Str) -> Bool {
  word is "void" | "float" | "_Bool" | "__attribute__"
    or is_tag_keyword(word)
    or is_typeof(word)
    or is_type_modifier(word)
    or is_arithmetic_word(word)
    or qualifiers.level_of(word) is not none
}

// Whether a statement that starts with this word is surely a declaration. An asm there is a
// statement of its own, so not every attribute counts.
pub fn starts_declaration(word: Str) -> Bool {
  is_storage(word) or is_type_keyword(word) or word is "__declspec" | "_Alignas"
}

pub fn is_convention(word: Str) -> Bool {
  word.trim_chars("_") is "cdecl" | "stdcall" | "fastcall" | "thiscall" | "vectorcall" | "pascal"
    | "usercall" | "userpurge" | "ms_abi" | "sysv_abi" | "regparm" | "sseregparm"
}

// Whether a word in a source's attribute makes a type into another. attributes.stet also refuses
// those that only move a record's members, but a source's own records are never laid out.
pub fn is_retyping(word: Str) -> Bool {
  word.trim_chars("_") is "Atomic" | "Complex" | "mode" | "vector_size"
}

// The words that go together in a type such as `unsigned long int`.
pub fn is_arithmetic_word(word: Str) -> Bool {
  word is "signed" | "__signed__" | "unsigned" | "short" | "long" | "int" | "char" | "double"
    | "__int128"
}

fn is_sign(word: Str) -> Bool { word is "signed" | "__signed__" | "unsigned" }

table sized_integer(word: Str) -> Str? {
  "__int8"  => "char"
  "__int16" => "short"
  "__int32" => "int"
  "__int64" => "long long"
  else      => none
}

// Whether a word is one more of a type's words. Only a sign goes with __int64, so that a header can
// still have `typedef long long __int64;`.
pub fn continues_type(words: [Text], next: Str) -> Bool {
  if sized_integer(next) is not none { return words.all(word => is_sign(word)) }
  if words.any(word => sized_integer(word) is not none) { return is_sign(next) }
  is_arithmetic_word(next)
}

// C allows these words in any order, so this turns `long unsigned int` into "unsigned long".
pub fn arithmetic_name(take words: List<Text>) -> Text {
  if words is [only] and not is_sign(only) { return only }
  for edit word in words {
    if word == "__signed__" { word = "signed" }
    if sized_integer(word) is some(plain) { word = plain }
  }

  if words.all(word => word is "signed" | "unsigned") { words.push("int") }
  if words.has("short") or words.has("long") { words.retain(word => word != "int") }
  if not words.has("char") { words.retain(word => word != "signed") }
  words.sort_by(word => match word {
    "signed" | "unsigned" => 0
    "long" => 1
    else => 2
  })

  words.join(" ")
}
