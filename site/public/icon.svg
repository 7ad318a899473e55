<svg xmlns="http://www.w3.org/2000/svg" viewBox="-70 -100 164 164" stroke="#27172f" stroke-width="6" stroke-linejoin="round">
  <path fill="#fff0cf" d="M14-34C10-58-6-74-28-80C-16-66-10-50-10-30ZM-2-34C-14-56-38-66-62-64C-44-56-32-42-25-20Z"/>
  <path fill="#ffd98c" d="M-4 6L76 6C79 19 66 25 50 26C34 28 10 35-6 26Z"/>
  <path fill="#d9503c" d="M-30 5C-34-25-10-42 14-38C30-35 36-26 48-23C58-21 62-28 72-26C86-23 90-6 84 4C80 10 70 11 58 11C44 11 32 15 20 11C10 30-26 32-30 5Z"/>
  <path fill="none" stroke-linecap="round" d="M7-15Q20-3 33-15"/>
</svg>
