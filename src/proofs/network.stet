// Lemmas about the lists of links and flows at a node.
part of network

proof fn unlinked(links: [Link], node: Int) {
  require every link in links { link.from < node and link.to < node }
  claim links_into(links, node) == [] and links_out_of(links, node) == []
  claim flows_into(links, node) == [] and flows_out_of(links, node) == []
}
