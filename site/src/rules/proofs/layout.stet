part of layout

// Every link into a patch comes before those out of it, so one pass misses nothing.
proof fn seed_has_arrived(
  stream: Stream,
  links: [Link],
  done: Size,
  sources: [Size],
  target: Size,
  route: [Link],
) {
  require done < links.size and are_links_of(links, stream)
  require every other: Link {
    route.has(other)
      == (links[..done].has(other)
        and any source in sources { is_between(stream, other, source, target) })
  }

  claim (any source in sources { is_between(stream, links[done], source, target) })
    == ((sources.has(links[done].from) or any taken in route { taken.to == links[done].from })
      and (links[done].to == target or stream.flows(links[done].to, target)))

  link = links[done]
  prove links.has(link) and stream.is_linked(link.from, link.to)
  prove every taken in route {
    every source in sources {
      if is_between(stream, taken, source, target) { stream.flows(source, taken.to) }
    }
  } by {
    if source != taken.from { flows_on(stream, source, taken.from, taken.to) }
  }

  prove every source in sources {
    if is_between(stream, link, source, target) and source != link.from {
      any taken in route { taken.to == link.from }
    }
  } by {
    flows_by_a_last_link(stream, source, link.from)
    prove stream.flows(link.from, target)
    prove every last in source..link.from {
      if stream.is_linked(last, link.from) and (last == source or stream.flows(source, last)) {
        links.has(Link { from: last, to: link.from })
          and links[..done].has(Link { from: last, to: link.from })
          and is_between(stream, Link { from: last, to: link.from }, source, target)
          and route.has(Link { from: last, to: link.from })
      }
    }
  }
}
