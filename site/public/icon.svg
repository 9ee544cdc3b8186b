<svg xmlns="http://www.w3.org/2000/svg" viewBox="0 0 32 32">
  <rect width="32" height="32" rx="7" fill="#0d6b5c"/>
  <rect x="6" y="6" width="20" height="5" rx="1.5" fill="#f4c560"/>
  <path fill="#fff" d="M6 13.5h9v5H6zM17 13.5h9v5h-9z"/>
  <path fill="#fff" opacity=".7" d="M6 21h3.5v5H6zM11.5 21H15v5h-3.5zM17 21h3.5v5H17zM22.5 21H26v5h-3.5z"/>
</svg>
