// A draft of tax rules, in the form that calculations use.

pub type Kind = number | boolean

pub data Draft { facts: Map<Text, Kind> = Map() }

// Why a draft's text was refused.
pub data Mistake { line: Int, message: Text }
