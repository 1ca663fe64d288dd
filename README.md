# clash
A booking clash checker for a scheduling program in C. See SPEC.md.
