// A grid with a row for each topic and a column for each channel.
import ../rules/permission { Channel, Permission, Topic }
import ./marks { ChannelIcon }

pub view Matrix(label: Str, cell: view(Permission)) {
  <table class="matrix" aria-label={label}>
    <thead>
      <tr>
        <td></td>
        for channel in Channel.all {
          <th scope="col" class="by-{channel.name}">
            <ChannelIcon channel={channel}/>{channel.label}
          </th>
        }
      </tr>
    </thead>
    <tbody>
      for topic in Topic.all {
        <tr>
          <th scope="row">{topic.label}</th>
          for channel in Channel.all {
            <td class="by-{channel.name}">cell(Permission { topic, channel })</td>
          }
        </tr>
      }
    </tbody>
  </table>
}
