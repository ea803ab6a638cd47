# Miniature Snowball Skirmish

An HTTP service for a simultaneous-turn snowball fight between sculpted figures. See SPEC.md.
