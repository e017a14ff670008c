// An allocator for threads that free one another's blocks, as the workers of a game search do.

pub module

part store

import ./page { Page }
import ./size_class

pub const page_size = size_class.page_size
