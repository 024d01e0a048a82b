// Former names of three public definitions. The package doesn't use them, but the claims of a
// program that imports it may.

part of excerpts

pub spec fn Sequence.has_excerpts(self) -> Bool { @has_any_excerpt() }

pub spec fn Sequence.has_excerpt(self, excerpt: Excerpt) -> Bool { @has_id_and_offsets(excerpt) }

pub spec fn Sequence.has_excerpts_of(self, before: Sequence<T>) -> Bool {
  @has_same_excerpts_as(before)
}
