// Turns typed table descriptions into ordered SQL creation and removal scripts.

pub module

import ./types

pub type Length = types.Length

pub type Precision = types.Precision

pub type Type = types.Type
pub type NativeTypes = types.NativeTypes
pub type NativeDecimal = types.NativeDecimal
pub type NativeSized = types.NativeSized
