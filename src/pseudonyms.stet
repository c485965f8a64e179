// Turns names into keyed hashes, which are all that the saved state has of them. Without the key,
// nobody can tell whose a record is, even by trying addresses.
import keys

pub type Pseudonym = [u8; 16]

// Stands for an exemption's `*`, which names nobody.
pub const anything: Pseudonym = [0; 16]

pub type Pseudonymizer { key: keys.Key }

pub fn Pseudonymizer.new(key: keys.Key) -> Pseudonymizer { Pseudonymizer { key } }

fn Pseudonymizer.sign(self, message: keys.Message) -> List<u8> {
  claim if succeeds { result.size >= 32 }

  match Keys.sign(@key, message) {
    :ok(mac) => mac
    :refused => panic("the key is long enough, and has no other job")
    :timed_out | :canceled | :malformed => fail NoAnswer {}
  }
}

fn Pseudonymizer.hash(self, message: keys.Message) -> Pseudonym {
  mac = @sign(message)
  var pseudonym: Pseudonym = [0; 16]
  for i in 0..pseudonym.size { pseudonym[i] = mac[i] }
  pseudonym
}

// Whether the holder of `other` could make these pseudonyms. A key's bytes can't be read, so this
// compares what the two keys sign.
pub fn Pseudonymizer.shares_secret_with(self, other: keys.Key) -> Bool {
  message: keys.Message = "comparison"
  keys.verify(other, message, @sign(message)) is not none
}

pub fn Pseudonymizer.of_address(self, address: Str) -> Pseudonym { @hash("address {address}") }

pub fn Pseudonymizer.of_network(self, name: Str) -> Pseudonym { @hash("network {name}") }

// These differ from any address's hash, so erasing @example.ch or postmaster@ can't reach them.
pub fn Pseudonymizer.of_domain(self, domain: Str) -> Pseudonym { @hash("domain {domain}") }

pub fn Pseudonymizer.of_name(self, name: Str) -> Pseudonym { @hash("name {name}") }

// Tells one key from another, and reveals nothing about either.
pub fn Pseudonymizer.fingerprint(self) -> Pseudonym { @hash("fingerprint") }
