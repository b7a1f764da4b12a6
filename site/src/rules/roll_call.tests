// The pups that the tests call by name. Each family is in the order of its chain.
import ./cast { Pup, all_pups, name_of }

fn called(name: Str) -> Pup {
  all_pups.first_where(pup => name_of(pup) == name) else panic("no pup has that name")
}

pub const ada = called("Ada")
pub const alfie = called("Alfie")
pub const agnes = called("Agnes")
pub const archie = called("Archie")
pub const amos = called("Amos")

pub const bertie = called("Bertie")
pub const bea = called("Bea")
pub const basil = called("Basil")
pub const bunty = called("Bunty")

pub const clara = called("Clara")
pub const cecil = called("Cecil")
pub const cora = called("Cora")

pub const digby = called("Digby")
pub const daisy = called("Daisy")

pub const flo = called("Flo")
pub const felix = called("Felix")
pub const fern = called("Fern")
pub const freddie = called("Freddie")
pub const fay = called("Fay")
pub const fitz = called("Fitz")

pub const gus = called("Gus")
pub const gertie = called("Gertie")
pub const giles = called("Giles")

pub const horace = called("Horace")

pub const monty = called("Monty")

pub const ned = called("Ned")
pub const nell = called("Nell")
pub const norris = called("Norris")

pub const posy = called("Posy")

pub const tilly = called("Tilly")

pub const wilf = called("Wilf")
pub const walter = called("Walter")
pub const wren = called("Wren")
