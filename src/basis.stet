// The proofs that every library starts with: the axioms, and the laws that `contradiction` uses.
import ./checker { check }
import ./derivation { Derivation }
import ./hilbert { Axiom, Proof }
import ./reader { read_arguments, read_formula }
import ./translate { Stock }

const laws_source: [u8] = embed "laws.proof"

pub fn axioms_and_laws() -> Stock {
  axioms = Map.of(Axiom.all, axiom => (Text(axiom.label), axiom_proof(axiom)))
  Stock { laws: law_proofs(axioms), by_name: axioms }
}

fn axiom_proof(axiom: Axiom) -> Proof {
  schema = read_formula(axiom.schema) catch _ { panic("an axiom's schema is a formula") }
  var work = Derivation.new()
  last = work.add_axiom(axiom, schema)
  work.proof_of(last)
}

// A law cites the axioms and the earlier laws by name, as a lecturer's lemma would.
fn law_proofs(axioms: Map<Text, Proof>) -> Map<Text, Proof> {
  var earlier = Stock { by_name: axioms }
  {
    for law in read_arguments(laws_source.utf8_lossy()) {
      earlier.by_name[law.name] = earlier.translate(check(law, earlier.statements())).proof
    }
  } catch e {
    panic("line {e.line_number} of laws.proof is wrong")
  }

  earlier.by_name.retain((name, _) => not axioms.has(name))
  earlier.by_name
}
