# Notes

## Open questions
- **Is the bench itself equipment?** The spec swaps benches between retries, so here a set has four
  components: a bench, a body, a lens and a card. Two sets on one bench share equipment.
- **Which results depended on a withdrawn component?** Here it's every run that used it, passes
  included, however old, since nobody knows when the fault began. In a lab with a long history, that
  requeues tests of firmware that nobody cares about any more.

## Rules that must always hold
1. Firmware is blamed only after the same test fails on two sets that share no equipment.
2. A component is withdrawn only when replacing it alone turned a failure into a pass.
3. No component is assigned to two running tests.
4. Withdrawn equipment is never handed out, and the results that depended on it are requeued.
5. Only the operator who claimed a run reports it, and what they reported is never lost or rewritten.
