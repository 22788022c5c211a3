// Compresses the path that a program took through its code blocks.

pub module

import ./src/code_map

pub type BlockId = code_map.BlockId
pub type Block = code_map.Block
pub type CodeMap = code_map.CodeMap
pub type BadMap = code_map.BadMap
