# The chip
This is the data sheet of the invented chip. protocol.stet declares its link, and simulator.stet
implements it.

## Nodes
A chip has 1 to 64 nodes, numbered from 0 in signal order: a wire always runs from a lower number to
a higher one. Different models have different nodes and wires, so a driver has to ask.

| Code | Kind | Inputs | What it is |
|-|-|-|-|
| 0 | playback | none | A converter from the computer, such as a caller's line |
| 1 | line_in | none | A socket that's always connected |
| 2 | microphone | none | The microphone contact of a headset socket |
| 3 | mixer | 1 or more | Adds up its unmuted inputs. Each input has its own mute |
| 4 | selector | 1 or more | Passes on exactly one input. It has no mute |
| 5 | capture | 1 | A converter to the computer. Its input has a mute |
| 6 | line_out | 1 | A socket that's always connected. Its input has a mute |
| 7 | earphone | 1 | The earphone contact of a headset socket. Its input has a mute |

The first three are *sources*, and the last three are *outputs*. An output is never another node's
input. A headset socket goes by the number of its earphone node, and has at most one microphone.

Any node may have an amplifier after its inputs. That can be turned down from full volume in steps
of 1 dB, as far as its *range*, which is at most 63 dB.

Every node has a power switch. A node without power doesn't play, but it may leak, so only a mute
counts as keeping two nodes apart. Moving a selector or a power switch makes a click, which is heard
at every output that has an unmuted path from that node.

## Commands
A command has 16 bits: a verb in the top 4, a node in the next 6, and an argument in the last 6. An
answer has 32. A set of nodes is read in halves: argument 0 gives a bit for each of nodes 0 to 31,
and argument 1 for nodes 32 to 63.

| Verb | Name | Argument | Answer or effect |
|-|-|-|-|
| 0 | hello | | 0x5C00 plus the number of nodes |
| 1 | describe | | The kind in bits 0-7, the range in 8-15, and a microphone's socket in 16-23 |
| 2 | wires | half | The node's inputs |
| 3 | feeds | half | The node's inputs that are unmuted or selected |
| 4 | level | | The attenuation in bits 0-7, and the power in bit 8 |
| 5 | changes | half | The sockets whose plug has changed since they were last measured |
| 6 | measure | | A socket's resistances in ohms: the earphone's in bits 0-15, and the microphone's in 16-31 |
| 8 | mute | input | Mutes one input of a mixer or an output |
| 9 | unmute | input | Unmutes it |
| 10 | select | input | Moves a selector to that input |
| 11 | power | 0 or 1 | Turns the node off or on |
| 12 | attenuate | dB | Turns the node's amplifier down from full volume by that much |

A socket measures both of a plug's resistances, even if it has no microphone node. An open contact
measures 65,535 ohms. The chip waits for a plug to settle before it reports a change, and raises an
interrupt when it does.

After a reset, every input is muted, every selector is on its lowest input, and every node is off
and at full volume. The chip then raises an interrupt, and refuses every command until it gets a
hello, so that a driver can't go on from settings that are gone.

## The link
The link carries one command at a time, and an answer comes within 100 ms or never. A command or its
answer may be lost, and every command is safe to repeat. The link is a single wire, so a command
can't arrive after a later one.
