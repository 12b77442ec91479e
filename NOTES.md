# Notes

## Open questions about the spec
- **Should there be checkpoints?** The spec names only the three phases and the view change, so
  there are none. Replicas keep all their votes, and a new view's plan starts from the first position.
- **May a script have two liars?** The spec promises nothing then. It's allowed, so that you can
  watch the promise break, and the report says so.
- **Can clients lie?** The spec speaks only of servers, so clients are honest.

## Rules that must always hold
1. With at most one liar, honest replicas never execute different requests at the same position.
2. A client accepts only a reply that two distinct replicas match, so one liar can't fool it.
3. A new primary's plan is rejected unless it follows from the evidence.
4. Nobody can speak in the name of an honest replica or a client, even inside evidence.
5. A request takes effect once, however often it's sent or ordered.
6. No ticket is lost, and a closed ticket never changes.
7. With at most one liar, every request is answered once the network delivers messages again.
